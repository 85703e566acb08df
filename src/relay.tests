import sim
import ./batches { Settings }
import ./helpers { expect_fresh_credit_reads, posted_batches }
import ./outbox { MessageQueue }
import ./periods { CurrentPeriod, Period }
import ./ring { RingBuffer }

const slots = 4
const producers = 3

shared port Delivered = Deliveries { add, all }

type Deliveries { messages: List<Message> = [] }

fn Deliveries.add(edit self, messages: [Message]) { @messages.extend(messages) }

fn Deliveries.all(self) -> List<Message> { @messages }

// The tests keep their own times, so that they needn't trust the queue's. Only the calls matter.
port Timeline {
  queued(at: MonotonicTime, own_ahead: Int)
  posted(at: MonotonicTime, size: Size, delivered: Size)
  received(at: MonotonicTime, count: Size)
  freed(at: MonotonicTime, count: Size)
  reported(report: Str)
  changed(settings: Settings, after: Progress)
}

// Notes the time of each post, and passes it on.
type TimedRing {}

TimedRing is Ring {
  forward credit, free_slots, close, receive, grant, resize, is_finished

  fn post(self, take batch: List<Message>) {
    Timeline.posted(Clock.monotonic(), batch.size, delivered: Delivered.all().size)
    Ring.post(batch)
  }
}

// Notes the time at which each message is queued, and passes it on.
type TimedQueue {}

TimedQueue is Outbox {
  forward queued_by, size, backlog, time_with, waits, take_oldest, wake_producers, close, is_closed

  fn add(self, producer: Producer, take message: Message, now: MonotonicTime) {
    Timeline.queued(Clock.monotonic(), own_ahead: Outbox.queued_by(producer))
    Outbox.add(producer, message, now)
  }
}

with Ring = RingBuffer(slots), Outbox = MessageQueue(producers), Delivered = Deliveries {}
with CurrentPeriod = Period.first(Settings { threshold: 1, max_wait: 1s, slots }, Clock.monotonic())

fn numbered(producer: Producer, number: Int) -> Message { [u8(producer), u8(number)] }

// Queues a message after each pause.
fn produce(producer: Producer, pauses: [Duration]) {
  for number, pause in pauses {
    if pause > 0s { _ = tasks.sleep(pause) }
    queue(producer, numbered(producer, number))
  }
}

// Runs a producer for each list of pauses, and a consumer that takes `delivery_time` at each
// wakeup. An operator makes the changes meanwhile.
fn relay(
  settings: Settings,
  pauses: [List<Duration>],
  delivery_time: Duration,
  changes: [Change] = [],
) {
  with Ring = TimedRing {},
      Outbox = TimedQueue {},
      CurrentPeriod = Period.first(settings, Clock.monotonic()) {
    tasks.cancel_when(
      () => run(
        () => tasks.each_index(pauses.size, producer => produce(producer, pauses[producer])),
        messages => {
          Timeline.received(Clock.monotonic(), messages.size)
          _ = tasks.sleep(delivery_time)
          Delivered.add(messages)
          Timeline.freed(Clock.monotonic(), messages.size)
        },
      ),
      () => {
        make_changes(changes)
        _ = tasks.sleep(forever)
      },
    )

    Timeline.reported(periods.report_so_far())
  }
}

// Returns how long after it was due each batch was posted. A batch is due once there's a threshold
// of messages with slots for them, or once its first message is overdue and has a slot.
fn lateness(settings: Settings) -> List<Duration> {
  queued_at = Timeline.queued.calls.map(call => call.args.at)
  freed_at = Timeline.freed.calls.flat_map(call => List.filled(call.args.count, call.args.at))

  // This is when each message was both queued and had a slot. It takes over the slot of the message
  // that's a whole ring ahead of it.
  ready_at = List.filled_by(queued_at.size, at => {
    if at < slots { queued_at[at] } else { max(queued_at[at], freed_at[at - slots]) }
  })

  var delays = List<Duration>(), first = 0
  for call in Timeline.posted.calls {
    flush_at = max(ready_at[first], queued_at[first] + settings.max_wait)
    due_at = match ready_at.get(first + settings.threshold - 1) {
      some(full_at) => min(full_at, flush_at)
      none => flush_at
    }

    delays.push(call.args.at - due_at)
    first += call.args.size
  }

  delays
}

// Returns true if a batch was due at this moment, but the credit allowed no post.
fn was_held(settings: Settings, moment: MonotonicTime) -> Bool {
  posted =
    Timeline.posted.calls.sum(call => if call.args.at <= moment { call.args.size } else { 0 })
  freed = Timeline.freed.calls.sum(call => if call.args.at <= moment { call.args.count } else { 0 })
  queued = Timeline.queued.calls.count(call => call.args.at <= moment) - posted
  credit = slots + freed - posted
  is_full = queued >= settings.threshold
  is_overdue = queued > 0 and moment - Timeline.queued.calls[posted].args.at >= settings.max_wait
  can_post = (is_full and credit >= settings.threshold) or (is_overdue and credit > 0)
  (is_full or is_overdue) and not can_post
}

// Adds up the stretches between events during which a batch was held.
fn time_held(settings: Settings) -> Duration {
  var moments =
    Timeline.queued.calls.flat_map(call => [call.args.at, call.args.at + settings.max_wait])
  moments.append(Timeline.posted.calls.map(call => call.args.at))
  moments.append(Timeline.freed.calls.map(call => call.args.at))
  moments.sort()

  var held = 0s
  for at in 1..moments.size {
    if was_held(settings, moments[at - 1]) { held += moments[at] - moments[at - 1] }
  }

  held
}

fn milliseconds(micros: Int, count: Int = 1) -> Text {
  tenths = (micros + 50 * count) / (100 * count)
  "{(F64(tenths) / 10.0).to_fixed(1)} ms"
}

fn totals(messages: Int, batches: Int) -> Text {
  "{messages.with_noun("message", "messages")} in {batches.with_noun("batch", "batches")}"
}

// This counts from the recorded calls, so that it doesn't rely on the ring's own accounts.
fn is_within_credit() -> Bool {
  posted = Ring.post.calls.sum(call => call.args.batch.size)
  returned = Ring.grant.calls.sum(call => call.args.count)
  var granted = slots + returned, size = slots
  for call in Ring.resize.calls {
    granted += max(call.args.slots - size, 0)
    size = call.args.slots
  }

  posted <= granted and returned <= Delivered.all().size
}

// Expects that the consumer took each batch when it was posted, or else as soon as it was free.
fn expect_prompt_deliveries(delivery_time: Duration) {
  posted_at = Timeline.posted.calls.flat_map(call => List.filled(call.args.size, call.args.at))
  var free_at: MonotonicTime? = none, first = 0
  for call in Timeline.received.calls {
    expect call.args.at == max(posted_at[first], free_at else posted_at[first])
    free_at = call.args.at + delivery_time
    first += call.args.count
  }
}

fn expect_no_early_flush(settings: Settings) {
  var first = 0
  for call in Timeline.posted.calls {
    waited = call.args.at - Timeline.queued.calls[first].args.at
    expect call.args.size >= settings.threshold or waited >= settings.max_wait
    first += call.args.size
  }
}

fn expect_every_rule(settings: Settings, pauses: [List<Duration>]) {
  expect_fresh_credit_reads()
  expect before Ring.post(batch) {
    batch.size >= settings.threshold
      or (last Outbox.backlog returned some(backlog) and backlog.oldest_wait >= settings.max_wait)
  }

  expect_no_early_flush(settings)
  expect CurrentPeriod.record.calls.map(call => call.args.size)
    == posted_batches().map(batch => batch.size)

  queued = Outbox.add.calls.map(call => call.args.message)
  expect posted_batches().flat_map(batch => batch) == queued
  expect Delivered.all() == queued
  for producer, own in pauses {
    expect queued.filter(message => message[0] == producer)
      == List.filled_by(own.size, number => numbered(producer, number))
  }
}

test "the rules hold in whatever order the tasks run" {
  settings = Settings { threshold: 3, max_wait: 10ms, slots }
  pauses: List<List<Duration>> = [List.filled(9, 0s), [1ms, 0s, 9ms, 10ms], [10ms, 40ms]]
  delivery_time = each(0s, 10ms)
  always(is_within_credit, () => simulate(() => relay(settings, pauses, delivery_time)))
  expect_every_rule(settings, pauses)
}

table Pause | time: Duration {
  no_pause  | 0s
  short     | 1ms
  medium    | 10ms
  long      | 1s
}

type FittingThreshold = Size where 1 <= it <= slots
type Pauses = List<Pause> where it.size <= 20

test "the rules hold for any tuning and timing" (
  threshold: FittingThreshold,
  max_wait: Pause,
  delivery: Pause,
  timings: [Pauses; producers],
) {
  settings = Settings { threshold, max_wait: max_wait.time, slots }
  pauses = timings.map(own => own.map(pause => pause.time))
  always(is_within_credit, () => relay(settings, pauses, delivery.time))
  expect_every_rule(settings, pauses)
}

test "each batch is posted and delivered at the moment that it's due" (
  threshold: FittingThreshold,
  max_wait: Pause,
  delivery: Pause,
  timings: [Pauses; producers],
) {
  sim.set_max_delay(0ms)
  settings = Settings { threshold, max_wait: max_wait.time, slots }
  relay(settings, timings.map(own => own.map(pause => pause.time)), delivery.time)
  expect lateness(settings) == List.filled(posted_batches().size, 0s)
  expect_prompt_deliveries(delivery.time)
}

test "the report's times are those that the test noted for itself" (
  threshold: FittingThreshold,
  max_wait: Pause,
  delivery: Pause,
  timings: [Pauses; producers],
) {
  sim.set_max_delay(0ms)
  settings = Settings { threshold, max_wait: max_wait.time, slots }
  relay(settings, timings.map(own => own.map(pause => pause.time)), delivery.time)
  report = Timeline.reported.calls[0].args.report
  expect report.contains("\nheld for credit: {milliseconds(time_held(settings).micros())}\n")

  posted_at = Timeline.posted.calls.flat_map(call => List.filled(call.args.size, call.args.at))
  waits = List.filled_by(
    posted_at.size,
    at => (posted_at[at] - Timeline.queued.calls[at].args.at).micros(),
  )
  if waits.max() is some(longest) {
    average = milliseconds(waits.sum(), waits.size)
    expect report.contains("\nwaits: {average} on average, {milliseconds(longest)} at most\n")
  }
}

type SmallSlots = Size where 1 <= it <= 2 * slots
type Change { after: Pause, threshold: SmallSlots, max_wait: Pause, slots: SmallSlots }
type Changes = List<Change> where it.size <= 8

// Plays an operator, who goes on until the changes run out or the task is canceled.
fn make_changes(changes: [Change]) {
  for change in changes {
    if tasks.sleep(change.after.time) is not :woke { return }
    settings = Settings {
      threshold: min(change.threshold, change.slots),
      max_wait: change.max_wait.time,
      slots: change.slots,
    }

    if periods.change(settings) is some(report) {
      Timeline.reported(report)
      Timeline.changed(settings, progress())
    }
  }
}

// How many messages have been queued, and how many posts made.
data Progress { queued: Size, posts: Size }

fn progress() -> Progress {
  Progress { queued: Timeline.queued.calls.size, posts: Timeline.posted.calls.size }
}

// Expects that this stretch went by the settings, and that the report counts just its posts.
fn expect_period(report: Str, settings: Settings, start: Progress, end: Progress) {
  for call in Timeline.queued.calls[start.queued..end.queued] {
    expect call.args.own_ahead < settings.slots
  }

  earlier = Timeline.posted.calls[..start.posts].sum(call => call.args.size)
  var total = earlier
  for call in Timeline.posted.calls[start.posts..end.posts] {
    waited = call.args.at - Timeline.queued.calls[total].args.at
    expect call.args.size >= settings.threshold or waited >= settings.max_wait
    total += call.args.size
    expect total - call.args.delivered <= settings.slots
  }

  posts = end.posts - start.posts
  expect report.starts_with(
    if posts == 0 { "no batches" } else { "{totals(total - earlier, posts)}, " }
  )
  expect report.contains("\nslots: {settings.slots}\n")
  expect report.ends_with("whole run: {totals(total, end.posts)}")
}

// Relays the messages while the settings change, and checks each period against its own.
fn expect_every_period(pauses: [List<Duration>], delivery_time: Duration, changes: [Change]) {
  var settings = Settings { threshold: 3, max_wait: 10ms, slots }, start = progress()
  always(is_within_credit, () => simulate(() => relay(settings, pauses, delivery_time, changes)))
  expect_fresh_credit_reads()
  expect Delivered.all() == Outbox.add.calls.map(call => call.args.message)
  expect Delivered.all().size == pauses.sum(own => own.size)

  for at, call in Timeline.changed.calls {
    expect_period(Timeline.reported.calls[at].args.report, settings, start, call.args.after)
    settings = call.args.settings
    start = call.args.after
  }

  last_report = Timeline.reported.calls[Timeline.changed.calls.size].args.report
  expect_period(last_report, settings, start, progress())
}

test "whenever the settings change, each batch is planned and counted by one period" (
  delivery: Pause,
  timings: [Pauses; producers],
  changes: Changes,
) {
  expect_every_period(timings.map(own => own.map(pause => pause.time)), delivery.time, changes)
}

test "the periods add up in whatever order the tasks run" {
  pauses: List<List<Duration>> = [List.filled(9, 0s), [1ms, 0s, 9ms, 10ms], [10ms, 40ms]]
  expect_every_period(pauses, delivery_time: 10ms, [
    Change { after: :short, threshold: 4, max_wait: :long, slots },
    Change { after: :medium, threshold: 1, max_wait: :long, slots },
    Change { after: :no_pause, threshold: 4, max_wait: :short, slots },
    Change { after: :medium, threshold: 2, max_wait: :medium, slots },
  ])
}

test "the ring and the shares follow the slots in whatever order the tasks run" {
  pauses: List<List<Duration>> = [List.filled(20, 0s), [0s, 0s, 5ms, 10ms], List.filled(6, 0s)]
  expect_every_period(pauses, delivery_time: 10ms, [
    Change { after: :short, threshold: 1, max_wait: :long, slots: 1 },
    Change { after: :medium, threshold: 8, max_wait: :short, slots: 8 },
    Change { after: :no_pause, threshold: 2, max_wait: :short, slots: 2 },
    Change { after: :medium, threshold: 2, max_wait: :medium, slots: 7 },
  ])
}

test "when the slots are raised, each paused producer reads on, even if nothing is posted" {
  sim.set_max_delay(0ms)
  pauses = List.filled(producers, List.filled(20, 0s))
  relay(Settings { threshold: 4, max_wait: 1s, slots }, pauses, delivery_time: 1h, [
    Change { after: :short, threshold: 4, max_wait: :long, slots: 6 },
    Change { after: :short, threshold: 1, max_wait: :long, slots: 6 },
  ])

  expect Timeline.changed.calls.map(call => call.args.after) == [
    Progress { queued: slots + producers * slots, posts: 1 },
    Progress { queued: slots + producers * 6, posts: 1 },
  ]
}

// Plays a producer that has three messages queued behind a full ring, and is reading a fourth, when
// the slots are lowered to two.
fn relay_past_lowering() {
  sim.set_max_delay(0ms)
  pauses: List<List<Duration>> = [[0s, 0s, 0s, 0s, 1ms, 0s, 0s, 1s]]
  relay(Settings { threshold: 4, max_wait: 1s, slots }, pauses, delivery_time: 1h, [
    Change { after: :medium, threshold: 2, max_wait: :long, slots: 2 },
  ])
}

test "a message that's read after the slots are lowered waits for room in the new share" {
  relay_past_lowering()
  expect Timeline.queued.calls[7].args.at == Timeline.posted.calls[1].args.at
  expect Delivered.all() == List.filled_by(8, number => numbered(0, number))
}

test "a stop doesn't lose a message that's waiting for room" {
  tasks.limit_waits(1m, relay_past_lowering)
  expect Timeline.queued.calls[7].args.at - Timeline.queued.calls[0].args.at == 1m
  expect Delivered.all() == List.filled_by(8, number => numbered(0, number))
}

test "a flood waits for a slow consumer, and doesn't crowd out a quiet producer" {
  sim.set_max_delay(0ms)
  pauses: List<List<Duration>> = [List.filled(100, 0s), [1ms, 1ms, 1ms]]
  always(
    () => Outbox.queued_by(0) <= slots,
    () => relay(Settings { threshold: 2, max_wait: 1h, slots }, pauses, delivery_time: 1s),
  )

  // Only a full ring and the flood's share of the queue were ahead of it.
  expect Delivered.all()[8..11] == [numbered(1, 0), numbered(1, 1), numbered(1, 2)]
}

test "a producer stays within its share, however long the consumer stalls" {
  pauses: List<List<Duration>> = [List.filled(20, 0s)]
  settings = Settings { threshold: 2, max_wait: 1s, slots }
  always(() => Outbox.queued_by(0) <= slots, () => relay(settings, pauses, delivery_time: 1000h))
  expect_every_rule(settings, pauses)
}

test "whenever the producers are stopped, all that they queued is delivered" {
  settings = Settings { threshold: 3, max_wait: 10ms, slots }
  pauses: List<List<Duration>> = [List.filled(12, 0s), List.filled(5, 7ms)]
  always(is_within_credit, () => simulate(() => {
    tasks.limit_waits(1ms * Sim.below(60), () => relay(settings, pauses, delivery_time: 10ms))
  }))

  expect_every_rule(settings, pauses)
}

type Unplugged {}

test "a failed delivery stops the producers and the sender" {
  expect run(() => produce(0, List.filled(20, 0s)), _ => fail Unplugged {}) fails Unplugged {}
  expect Ring.grant never called
}

test "a producer that never has to wait still gives the other tasks their turns" {
  flood = 100_000
  _ = periods.change(Settings { threshold: 1, max_wait: 1s, slots: flood + 1 })
  _ = tasks.all(
    () => for _ in 0..flood { queue(0, []) },
    () => {
      _ = tasks.sleep(0s)
      expect Outbox.queued_by(0) < flood
    },
  )
}
