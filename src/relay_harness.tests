// Runs the relay with made-up producers, a made-up consumer and an operator, and notes when each
// thing happens.
import tasks
import ./batches { Settings }
import ./outbox { Outbox, Producer }
import ./periods { CurrentPeriod, Period }
import ./relay
import ./ring { Message, Ring }

pub const slots = 4
pub const producers = 3

pub shared port Delivered = Deliveries { add, all }

pub data Deliveries { messages: List<Message> = [] }

pub fn Deliveries.add(edit self, messages: [Message]) { @messages.extend(messages) }

pub fn Deliveries.all(self) -> List<Message> { @messages }

// How many messages have been queued, and how many posts made.
pub data Progress { queued: Size, posts: Size }

// The tests keep their own times, so that they needn't trust the queue's. Only the calls matter.
pub port Timeline {
  queued(at: MonotonicTime, own_ahead: Int)
  posted(at: MonotonicTime, size: Size, delivered: Size)
  received(at: MonotonicTime, count: Size)
  freed(at: MonotonicTime, count: Size)
  reported(report: Str)
  changed(settings: Settings, after: Progress)
}

pub fn progress() -> Progress {
  Progress { queued: Timeline.queued.calls.size, posts: Timeline.posted.calls.size }
}

// Notes the time of each post, and passes it on.
type TimedRing {}

TimedRing is Ring {
  forward credit, free_slots, close, receive, grant, resize, is_finished

  fn post(self, take batch: List<Message>) {
    Timeline.posted(Clock.monotonic(), batch.size, delivered: Delivered.all().size)
    Ring.post(batch)
  }
}

// Notes the time at which each message is queued, and passes it on.
type TimedQueue {}

TimedQueue is Outbox {
  forward queued_by, size, backlog, time_with, waits, take_oldest, wake_producers, close, is_closed

  fn add(self, producer: Producer, take message: Message, now: MonotonicTime) {
    Timeline.queued(Clock.monotonic(), own_ahead: Outbox.queued_by(producer))
    Outbox.add(producer, message, now)
  }
}

pub fn numbered(producer: Producer, number: Int) -> Message { [u8(producer), u8(number)] }

// Queues a message after each pause.
pub fn produce(producer: Producer, pauses: [Duration]) {
  for number, pause in pauses {
    if pause > 0s { _ = tasks.sleep(pause) }
    relay.queue(producer, numbered(producer, number))
  }
}

pub table Pause | time: Duration {
  no_pause      | 0s
  short         | 1ms
  medium        | 10ms
  long          | 1s
}

type SmallSlots = Size where 1 <= it <= 2 * slots

// New settings, and how long after the previous ones they come.
pub data Change { after: Pause, threshold: SmallSlots, max_wait: Pause, slots: SmallSlots }

// Plays an operator, who goes on until the changes run out or the task is canceled.
fn make_changes(changes: [Change]) {
  for change in changes {
    if tasks.sleep(change.after.time) is not :woke { return }
    settings = Settings {
      threshold: min(change.threshold, change.slots),
      max_wait: change.max_wait.time,
      slots: change.slots,
    }

    if periods.change(settings) is some(report) {
      Timeline.reported(report)
      Timeline.changed(settings, progress())
    }
  }
}

// Runs a producer for each list of pauses, and a consumer that takes `delivery_time` at each
// wakeup. An operator makes the changes meanwhile.
pub fn run_relay(
  settings: Settings,
  pauses: [List<Duration>],
  delivery_time: Duration,
  changes: [Change] = [],
) {
  with Ring = TimedRing {},
      Outbox = TimedQueue {},
      CurrentPeriod = Period.first(settings, Clock.monotonic()) {
    tasks.cancel_when(
      () => relay.run(
        () => tasks.each_index(pauses.size, producer => produce(producer, pauses[producer])),
        messages => {
          Timeline.received(Clock.monotonic(), messages.size)
          _ = tasks.sleep(delivery_time)
          Delivered.add(messages)
          Timeline.freed(Clock.monotonic(), messages.size)
        },
      ),
      () => {
        make_changes(changes)
        _ = tasks.sleep(forever)
      },
    )

    Timeline.reported(periods.report_so_far())
  }
}

type FittingThreshold = Size where 1 <= it <= slots
type Pauses = List<Pause> where it.size <= 20

// The pause before each message of each producer.
pub type Timings = [Pauses; producers]

pub fn durations(timings: Timings) -> List<List<Duration>> {
  timings.map(own => own.map(pause => pause.time))
}

// A run for a test to generate, whose settings don't change.
pub data Scenario {
  threshold: FittingThreshold,
  max_wait: Pause,
  delivery: Pause,
  timings: Timings,
}

pub fn Scenario.settings(self) -> Settings {
  Settings { threshold: @threshold, max_wait: @max_wait.time, slots }
}

pub fn Scenario.play(self) { run_relay(@settings(), durations(@timings), @delivery.time) }
