// These tests play the producers and the consumer by hand, beside the real sender.
import sim
import ./helpers { expect_fresh_credit_reads, messages, posted_batches }
import ./outbox { MessageQueue }
import ./periods { Period }
import ./ring { RingBuffer }

const settings = Settings { threshold: 3, max_wait: 100ms, slots: 5 }

with Ring = RingBuffer(settings.slots),
  Outbox = MessageQueue(producers: 1),
  CurrentPeriod = Period.first(settings, Clock.monotonic())

fn beside_sender(scene: fn()) {
  sim.set_max_delay(0ms)
  tasks.cancel_when(scene, () => run() catch _ {})
  expect_fresh_credit_reads()
}

fn add(words: Str) {
  for message in messages(words) { Outbox.add(0, message, Clock.monotonic()) }
}

fn free_slots(count: Size) {
  _ = Ring.receive()
  periods.count_held(Clock.monotonic())
  Ring.grant(count)
}

// Lets the time pass, and returns every batch that has been posted, as in "a b c | d".
fn posts_after(time: Duration) -> Text {
  _ = tasks.sleep(time)
  posted_batches().map(batch => batch.map(message => message.utf8_lossy()).join(" ")).join(" | ")
}

test "messages are held until there's a threshold of them" {
  beside_sender(() => {
    add("a b")
    expect posts_after(10ms) == ""
    add("c")
    expect posts_after(1ms) == "a b c"
  })
}

test "messages are held until the credit crosses the threshold" {
  beside_sender(() => {
    add("a b c d e f g h i")
    expect posts_after(1ms) == "a b c d e"
    free_slots(2)
    expect posts_after(10ms) == "a b c d e"
    free_slots(1)
    expect posts_after(1ms) == "a b c d e | f g h"
  })
}

test "a later message doesn't put off the flush" {
  beside_sender(() => {
    add("a")
    expect posts_after(60ms) == ""
    add("b")
    expect posts_after(39ms) == ""
    expect posts_after(2ms) == "a b"
  })
}

test "an overdue message waits for credit without polling, and takes the first that comes" {
  beside_sender(() => {
    add("a b c d e f g")
    expect posts_after(1h) == "a b c d e"
    expect Ring.credit.calls.size <= 4
    free_slots(1)
    expect posts_after(1ms) == "a b c d e | f"
  })
}

test "the last partial batch waits for its flush, and then the ring is closed" {
  beside_sender(() => {
    add("a")
    Outbox.close()
    expect posts_after(99ms) == ""
    expect Ring.close never called
    expect posts_after(2ms) == "a"
    expect Ring.close called
  })
}

test "the report tells a flush that was short of credit from one that was short of messages" {
  beside_sender(() => {
    add("a b")
    expect posts_after(1s) == "a b"
    expect periods.report_so_far().contains("1 short of messages, 0 short of credit")
    add("c")
    expect posts_after(1s) == "a b | c"
    expect periods.report_so_far().contains("2 short of messages, 0 short of credit")
    add("d e f")
    expect posts_after(1s) == "a b | c | d e"
    expect periods.report_so_far().contains("2 short of messages, 1 short of credit")
  })
}

test "a message's wait runs from its queueing to its post, even if that's for credit" {
  beside_sender(() => {
    add("a b c d e f")
    expect posts_after(1s) == "a b c d e"
    expect periods.report_so_far().contains("waits: 0.0 ms on average, 0.0 ms at most")
    add("g")
    expect posts_after(200ms) == "a b c d e"
    free_slots(5)
    expect posts_after(1s) == "a b c d e | f g"
    expect periods.report_so_far().contains("waits: 200.0 ms on average, 1200.0 ms at most")
  })
}

// Lets the time pass, and returns the report's figure.
fn held_after(time: Duration) -> Text {
  _ = tasks.sleep(time)
  line = periods.report_so_far().lines().first_where(line => line.starts_with("held"))
    else panic("no line")
  line.trim_prefix("held for credit: ")
}

test "a batch is held for credit only while it's due, even if that's still going on" {
  beside_sender(() => {
    add("a b c")
    expect held_after(1s) == "0.0 ms"

    // These are full at once, but the two slots that are left only allow a flush.
    add("d e f")
    expect held_after(40ms) == "40.0 ms"
    expect held_after(1s) == "1040.0 ms" and posts_after(0s) == "a b c | d e"
    free_slots(1)
    expect held_after(1s) == "1040.0 ms"

    // This one has no credit either, but isn't due for 100 ms.
    add("g")
    expect held_after(130ms) == "1070.0 ms"
  })
}

test "a stall that spans a change is divided between the periods" {
  beside_sender(() => {
    add("a b c d e f g h")
    expect held_after(30ms) == "30.0 ms"
    _ = tasks.sleep(10ms)
    ended = periods.change(Settings { threshold: 2, max_wait: 1h, slots: 5 })
    expect ended is some(report) and report.contains("held for credit: 40.0 ms")
    expect held_after(25ms) == "25.0 ms"

    // Now nothing is due, so nothing is held.
    _ = periods.change(Settings { threshold: 4, max_wait: 1h, slots: 5 })
    expect held_after(1s) == "0.0 ms"
  })
}

test "more slots end a stall at once, and the stall counts in the period that had it" {
  beside_sender(() => {
    add("a b c d e f g h i")
    expect posts_after(40ms) == "a b c d e"
    ended = periods.change(Settings { ..settings, slots: 9 })
    expect ended is some(report) and report.contains("held for credit: 40.0 ms")
    expect posts_after(1ms) == "a b c d e | f g h i" and held_after(1s) == "0.0 ms"
  })
}

test "after the slots are lowered, even an overdue message is held until the ring has room" {
  beside_sender(() => {
    add("a b c d")
    expect posts_after(1ms) == "a b c d"
    _ = periods.change(Settings { threshold: 2, max_wait: 0s, slots: 2 })
    add("e f g")
    expect held_after(1s) == "1000.0 ms"
    free_slots(2)
    expect held_after(1s) == "2000.0 ms" and posts_after(0s) == "a b c d"
    free_slots(1)
    expect posts_after(1ms) == "a b c d | e"
  })
}
