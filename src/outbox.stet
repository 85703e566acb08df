// The queue that all producers add to, and that the sender takes its batches from.
import ./batches { Backlog }
import ./ring { Message }
import ./stats { Waits }
import ./wakeups

// A producer's position among the inputs.
pub type Producer = Size

pub port Outbox {
  add(producer: Producer, take message: Message, now: MonotonicTime)
  queued_by(producer: Producer) readonly -> Int
  size() readonly -> Size

  // Returns none if nothing is queued.
  backlog(now: MonotonicTime) readonly -> Backlog?

  // Returns how long at least `count` of the messages have been queued, or 0s if there are fewer.
  time_with(count: Int, now: MonotonicTime) readonly -> Duration

  // Returns how long the oldest messages have waited.
  waits(count: Size, now: MonotonicTime) readonly -> Waits

  take_oldest(count: Size) -> List<Message>
    claim result.size == count

  // Has each paused producer look again at its share.
  wake_producers()

  // Tells the sender that nothing more will be added.
  close()
  is_closed() readonly -> Bool
}

type Entry { message: Message, producer: Producer, queued_at: MonotonicTime }

pub shared type MessageQueue {
  entries: Deque<Entry> = Deque(),
  counts: List<Int>,  // how many of the entries each producer has
  is_closed: Bool = false,
}
  claim every producer, count in @counts { count == @entries_of(producer) }

pub fn MessageQueue.new(producers: Size) -> MessageQueue {
  claim result.entries.is_empty() and not result.is_closed

  MessageQueue { counts: List.filled(producers, 0) }
}

spec fn MessageQueue.messages(self) -> [Message] { @entries.items().map(entry => entry.message) }

spec fn MessageQueue.entries_of(self, producer: Int) -> Int {
  @entries.items().count(entry => entry.producer == producer)
}

pub MessageQueue is Outbox {
  fn add(edit self, producer: Producer, take message: Message, now: MonotonicTime) {
    claim @messages() == old @messages() + [old message]
    claim @entries.items()
      == old @entries.items() + [Entry { message: old message, producer, queued_at: now }]
    claim @is_closed == old @is_closed

    if @is_closed {
      panic("a message that's added after the close may never be posted")
    }

    @counts[producer] += 1
    @entries.push_back(Entry { message, producer, queued_at: now })
    wakeups.sender.wake_all()
  }

  fn queued_by(self, producer: Producer) -> Int {
    claim result == @entries_of(producer)

    @counts[producer]
  }

  fn size(self) -> Size {
    claim result == @entries.size

    @entries.size
  }

  fn backlog(self, now: MonotonicTime) -> Backlog? {
    claim (result is none) == @entries.is_empty()
    claim if result is some(backlog) {
      backlog.size == @entries.size and backlog.oldest_wait == now - @entries[0].queued_at
    }

    oldest = try @entries.first()
    Backlog { size: @entries.size, oldest_wait: now - oldest.queued_at }
  }

  fn time_with(self, count: Int, now: MonotonicTime) -> Duration {
    if @entries.get(count - 1) is some(entry) { now - entry.queued_at } else { 0s }
  }

  fn waits(self, count: Size, now: MonotonicTime) -> Waits {
    claim result.total_micros
      == @entries.items()[..count].sum(entry => (now - entry.queued_at).micros())
    claim every entry in @entries.items()[..count] { now - entry.queued_at <= result.longest }
    claim result.longest == 0s
      or any entry in @entries.items()[..count] { now - entry.queued_at == result.longest }

    var waits = Waits {}
    for at in 0..count {
      wait = now - @entries[at].queued_at
      waits = waits.plus(Waits { total_micros: wait.micros(), longest: wait })
    }

    waits
  }

  fn take_oldest(edit self, count: Size) -> List<Message> {
    // Splitting off a batch doesn't lose, repeat or reorder a message.
    claim result + @messages() == old @messages()

    // The messages that stay keep their times.
    claim @entries.items() == (old @entries.items())[count..] and @is_closed == old @is_closed

    var batch = List<Message>()
    for taken in 0..count {
      invariant batch.size == taken and batch + @messages() == old @messages()
      invariant @entries.items() == (old @entries.items())[taken..]

      entry = @entries.pop_front() else panic("a batch is never larger than the backlog")
      @counts[entry.producer] -= 1
      wakeups.producer(entry.producer).wake_all()
      batch.push(take entry.message)
    }

    batch
  }

  fn wake_producers(self) {
    for producer in 0..@counts.size { wakeups.producer(producer).wake_all() }
  }

  fn close(edit self) {
    claim @is_closed and @entries == old @entries

    @is_closed = true
    wakeups.sender.wake_all()
  }

  fn is_closed(self) -> Bool {
    claim result == @is_closed

    @is_closed
  }
}
