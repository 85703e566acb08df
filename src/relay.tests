// These tests run the real sender and consumer. relay_harness.tests plays the rest, and
// relay_model.tests says what should have happened.
import sim
import ./batches { Settings }
import ./helpers { posted_batches }
import ./outbox { MessageQueue }
import ./periods { CurrentPeriod, Period }
import ./relay_harness {
  Change, Delivered, Deliveries, Pause, Progress, Scenario, Timeline, Timings, durations, numbered,
  produce, producers, run_relay, slots,
}
import ./relay_model {
  expect_every_period, expect_every_rule, expect_prompt_deliveries, is_within_credit, lateness,
  milliseconds, time_held, wait_micros,
}
import ./ring { RingBuffer }

with Ring = RingBuffer(slots), Outbox = MessageQueue(producers), Delivered = Deliveries {}
with CurrentPeriod = Period.first(Settings { threshold: 1, max_wait: 1s, slots }, Clock.monotonic())

test "the rules hold in whatever order the tasks run" {
  settings = Settings { threshold: 3, max_wait: 10ms, slots }
  pauses: List<List<Duration>> = [List.filled(9, 0s), [1ms, 0s, 9ms, 10ms], [10ms, 40ms]]
  delivery_time = each(0s, 10ms)
  always(is_within_credit, () => simulate(() => run_relay(settings, pauses, delivery_time)))
  expect_every_rule(settings, pauses)
}

test "the rules hold for any tuning and timing" (scenario: Scenario) {
  always(is_within_credit, () => scenario.play())
  expect_every_rule(scenario.settings(), durations(scenario.timings))
}

test "each batch is posted and delivered at the moment that it's due" (scenario: Scenario) {
  sim.set_max_delay(0ms)
  scenario.play()
  expect lateness(scenario.settings()) == List.filled(posted_batches().size, 0s)
  expect_prompt_deliveries(scenario.delivery.time)
}

test "the report's times are those that the test noted for itself" (scenario: Scenario) {
  sim.set_max_delay(0ms)
  scenario.play()
  report = Timeline.reported.calls[0].args.report
  held = time_held(scenario.settings())
  expect report.contains("\nheld for credit: {milliseconds(held.micros())}\n")

  waits = wait_micros()
  if waits.max() is some(longest) {
    average = milliseconds(waits.sum(), waits.size)
    expect report.contains("\nwaits: {average} on average, {milliseconds(longest)} at most\n")
  }
}

// Relays the messages while the settings change, and checks each period against its own.
fn check_changes(pauses: [List<Duration>], delivery_time: Duration, changes: [Change]) {
  settings = Settings { threshold: 3, max_wait: 10ms, slots }
  always(
    is_within_credit,
    () => simulate(() => run_relay(settings, pauses, delivery_time, changes)),
  )
  expect_every_period(settings, pauses)
}

type Changes = List<Change> where it.size <= 8

test "whenever the settings change, each batch is planned and counted by one period" (
  delivery: Pause,
  timings: Timings,
  changes: Changes,
) {
  check_changes(durations(timings), delivery.time, changes)
}

test "the periods add up in whatever order the tasks run" {
  pauses: List<List<Duration>> = [List.filled(9, 0s), [1ms, 0s, 9ms, 10ms], [10ms, 40ms]]
  check_changes(pauses, delivery_time: 10ms, [
    Change { after: :short, threshold: 4, max_wait: :long, slots },
    Change { after: :medium, threshold: 1, max_wait: :long, slots },
    Change { after: :no_pause, threshold: 4, max_wait: :short, slots },
    Change { after: :medium, threshold: 2, max_wait: :medium, slots },
  ])
}

test "the ring and the shares follow the slots in whatever order the tasks run" {
  pauses: List<List<Duration>> = [List.filled(20, 0s), [0s, 0s, 5ms, 10ms], List.filled(6, 0s)]
  check_changes(pauses, delivery_time: 10ms, [
    Change { after: :short, threshold: 1, max_wait: :long, slots: 1 },
    Change { after: :medium, threshold: 8, max_wait: :short, slots: 8 },
    Change { after: :no_pause, threshold: 2, max_wait: :short, slots: 2 },
    Change { after: :medium, threshold: 2, max_wait: :medium, slots: 7 },
  ])
}

test "when the slots are raised, each paused producer reads on, even if nothing is posted" {
  sim.set_max_delay(0ms)
  pauses = List.filled(producers, List.filled(20, 0s))
  run_relay(Settings { threshold: 4, max_wait: 1s, slots }, pauses, delivery_time: 1h, [
    Change { after: :short, threshold: 4, max_wait: :long, slots: 6 },
    Change { after: :short, threshold: 1, max_wait: :long, slots: 6 },
  ])

  expect Timeline.changed.calls.map(call => call.args.after) == [
    Progress { queued: slots + producers * slots, posts: 1 },
    Progress { queued: slots + producers * 6, posts: 1 },
  ]
}

// Plays a producer that has three messages queued behind a full ring, and is reading a fourth, when
// the slots are lowered to two.
fn relay_past_lowering() {
  sim.set_max_delay(0ms)
  pauses: List<List<Duration>> = [[0s, 0s, 0s, 0s, 1ms, 0s, 0s, 1s]]
  run_relay(Settings { threshold: 4, max_wait: 1s, slots }, pauses, delivery_time: 1h, [
    Change { after: :medium, threshold: 2, max_wait: :long, slots: 2 },
  ])
}

test "a message that's read after the slots are lowered waits for room in the new share" {
  relay_past_lowering()
  expect Timeline.queued.calls[7].args.at == Timeline.posted.calls[1].args.at
  expect Delivered.all() == List.filled_by(8, number => numbered(0, number))
}

test "a stop doesn't lose a message that's waiting for room" {
  tasks.limit_waits(1m, relay_past_lowering)
  expect Timeline.queued.calls[7].args.at - Timeline.queued.calls[0].args.at == 1m
  expect Delivered.all() == List.filled_by(8, number => numbered(0, number))
}

test "a flood waits for a slow consumer, and doesn't crowd out a quiet producer" {
  sim.set_max_delay(0ms)
  pauses: List<List<Duration>> = [List.filled(100, 0s), [1ms, 1ms, 1ms]]
  always(
    () => Outbox.queued_by(0) <= slots,
    () => run_relay(Settings { threshold: 2, max_wait: 1h, slots }, pauses, delivery_time: 1s),
  )

  // Only a full ring and the flood's share of the queue were ahead of it.
  expect Delivered.all()[8..11] == [numbered(1, 0), numbered(1, 1), numbered(1, 2)]
}

test "a producer stays within its share, however long the consumer stalls" {
  pauses: List<List<Duration>> = [List.filled(20, 0s)]
  settings = Settings { threshold: 2, max_wait: 1s, slots }
  always(
    () => Outbox.queued_by(0) <= slots,
    () => run_relay(settings, pauses, delivery_time: 1000h),
  )
  expect_every_rule(settings, pauses)
}

test "whenever the producers are stopped, all that they queued is delivered" {
  settings = Settings { threshold: 3, max_wait: 10ms, slots }
  pauses: List<List<Duration>> = [List.filled(12, 0s), List.filled(5, 7ms)]
  always(is_within_credit, () => simulate(() => {
    tasks.limit_waits(1ms * Sim.below(60), () => run_relay(settings, pauses, delivery_time: 10ms))
  }))

  expect_every_rule(settings, pauses)
}

type Unplugged {}

test "a failed delivery stops the producers and the sender" {
  expect run(() => produce(0, List.filled(20, 0s)), _ => fail Unplugged {}) fails Unplugged {}
  expect Ring.grant never called
}

test "a producer that never has to wait still gives the other tasks their turns" {
  flood = 100_000
  _ = periods.change(Settings { threshold: 1, max_wait: 1s, slots: flood + 1 })
  _ = tasks.all(
    () => for _ in 0..flood { queue(0, []) },
    () => {
      _ = tasks.sleep(0s)
      expect Outbox.queued_by(0) < flood
    },
  )
}
