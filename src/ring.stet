// The ring between the sender and the consumer. One credit stands for one free slot.
import ./wakeups

pub type Message = List<u8>

// The sender calls `credit`, `post` and `close`, the report `free_slots`, a change of settings
// `resize`, and the consumer the rest.
pub shared port Ring = RingBuffer {
  credit,
  free_slots,
  post,
  close,
  receive,
  grant,
  resize,
  is_finished,
}

pub type RingBuffer {
  slots: Size,
  free: Int,  // This is negative while the ring holds more than a resize has left it slots for.
  unread: Deque<Message> = Deque(),
  received: Size = 0,  // The consumer has these, and hasn't granted their slots back yet.
  is_closed: Bool = false,
}
  // Credit is never made up or lost.
  claim @free + @unread.size + @received == @slots

// Returns an empty ring, all of whose slots are granted as credit.
pub fn RingBuffer.new(slots: Size) -> RingBuffer {
  claim result.credit() == slots and result.slots == slots and not result.is_closed

  RingBuffer { slots, free: slots }
}

pub fn RingBuffer.credit(self) -> Size {
  claim result == max(@slots - @unread.size - @received, 0)

  max(@free, 0)
}

// This is apart from `credit`, so that a look for the report can't pass for the read before a post.
pub fn RingBuffer.free_slots(self) -> Size {
  claim result == @credit()

  max(@free, 0)
}

pub fn RingBuffer.post(edit self, take batch: List<Message>) {
  require batch.size <= @free, not @is_closed
  claim @unread.items() == old @unread.items() + old batch
  claim @free == old @free - (old batch).size and not @is_closed and @slots == old @slots

  // No post overflows the ring.
  claim @unread.size + @received <= @slots

  @free -= batch.size
  for message in take batch { @unread.push_back(message) }
  wakeups.consumer.wake_all()
}

// Tells the consumer that nothing more will be posted.
pub fn RingBuffer.close(edit self) {
  claim @is_closed and @unread == old @unread and @free == old @free and @slots == old @slots

  @is_closed = true
  wakeups.consumer.wake_all()
}

// Hands over every unread message. Their slots stay in use until they're granted back.
pub fn RingBuffer.receive(edit self) -> List<Message> {
  claim result == old @unread.items() and @unread.is_empty()
  claim @free == old @free and @is_closed == old @is_closed and @slots == old @slots

  @received += @unread.size
  replace(edit @unread, Deque()).into_list()
}

pub fn RingBuffer.grant(edit self, count: Size) {
  require count <= @received
  claim @free == old @free + count and @unread == old @unread and @is_closed == old @is_closed
  claim @slots == old @slots

  @received -= count
  @free += count
  wakeups.sender.wake_all()
}

// Keeps every message. If they don't all fit, there's no credit until enough have been delivered.
pub fn RingBuffer.resize(edit self, slots: Size) {
  claim @slots == slots and @is_closed == old @is_closed
  claim @unread == old @unread and @received == old @received

  @free += slots - @slots
  @slots = slots
  wakeups.sender.wake_all()
}

pub fn RingBuffer.is_finished(self) -> Bool {
  claim result == (@is_closed and @unread.is_empty())

  @is_closed and @unread.is_empty()
}
