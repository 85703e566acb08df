// Works out what the relay should have done, from the times that the harness noted. It shares no
// arithmetic with the code that it checks.
import ./batches { Settings }
import ./helpers { expect_fresh_credit_reads, posted_batches }
import ./outbox { Outbox }
import ./periods { CurrentPeriod }
import ./relay_harness { Delivered, Progress, Timeline, numbered, progress, slots }
import ./ring { Ring }

// Returns when each message was posted.
fn post_times() -> List<MonotonicTime> {
  Timeline.posted.calls.flat_map(call => List.filled(call.args.size, call.args.at))
}

// Returns how long each message waited, in microseconds.
pub fn wait_micros() -> List<Int> {
  posted_at = post_times()
  List.filled_by(posted_at.size, at => (posted_at[at] - Timeline.queued.calls[at].args.at).micros())
}

// Returns how long after it was due each batch was posted. A batch is due once there's a threshold
// of messages with slots for them, or once its first message is overdue and has a slot.
pub fn lateness(settings: Settings) -> List<Duration> {
  queued_at = Timeline.queued.calls.map(call => call.args.at)
  freed_at = Timeline.freed.calls.flat_map(call => List.filled(call.args.count, call.args.at))

  // This is when each message was both queued and had a slot. It takes over the slot of the message
  // that's a whole ring ahead of it.
  ready_at = List.filled_by(queued_at.size, at => {
    if at < slots { queued_at[at] } else { max(queued_at[at], freed_at[at - slots]) }
  })

  var delays = List<Duration>(), first = 0
  for call in Timeline.posted.calls {
    flush_at = max(ready_at[first], queued_at[first] + settings.max_wait)
    due_at = match ready_at.get(first + settings.threshold - 1) {
      some(full_at) => min(full_at, flush_at)
      none => flush_at
    }

    delays.push(call.args.at - due_at)
    first += call.args.size
  }

  delays
}

// Returns true if a batch was due at this moment, but the credit allowed no post.
fn was_held(settings: Settings, moment: MonotonicTime) -> Bool {
  posted =
    Timeline.posted.calls.sum(call => if call.args.at <= moment { call.args.size } else { 0 })
  freed = Timeline.freed.calls.sum(call => if call.args.at <= moment { call.args.count } else { 0 })
  queued = Timeline.queued.calls.count(call => call.args.at <= moment) - posted
  credit = slots + freed - posted
  is_full = queued >= settings.threshold
  is_overdue = queued > 0 and moment - Timeline.queued.calls[posted].args.at >= settings.max_wait
  can_post = (is_full and credit >= settings.threshold) or (is_overdue and credit > 0)
  (is_full or is_overdue) and not can_post
}

// Adds up the stretches between events during which a batch was held.
pub fn time_held(settings: Settings) -> Duration {
  var moments =
    Timeline.queued.calls.flat_map(call => [call.args.at, call.args.at + settings.max_wait])
  moments.append(Timeline.posted.calls.map(call => call.args.at))
  moments.append(Timeline.freed.calls.map(call => call.args.at))
  moments.sort()

  var held = 0s
  for at in 1..moments.size {
    if was_held(settings, moments[at - 1]) { held += moments[at] - moments[at - 1] }
  }

  held
}

pub fn milliseconds(micros: Int, count: Int = 1) -> Text {
  tenths = (micros + 50 * count) / (100 * count)
  "{(F64(tenths) / 10.0).to_fixed(1)} ms"
}

fn totals(messages: Int, batches: Int) -> Text {
  "{messages.with_noun("message", "messages")} in {batches.with_noun("batch", "batches")}"
}

// This counts from the recorded calls, so that it doesn't rely on the ring's own accounts.
pub fn is_within_credit() -> Bool {
  posted = Ring.post.calls.sum(call => call.args.batch.size)
  returned = Ring.grant.calls.sum(call => call.args.count)
  var granted = slots + returned, size = slots
  for call in Ring.resize.calls {
    granted += max(call.args.slots - size, 0)
    size = call.args.slots
  }

  posted <= granted and returned <= Delivered.all().size
}

// Expects that the consumer took each batch when it was posted, or else as soon as it was free.
pub fn expect_prompt_deliveries(delivery_time: Duration) {
  posted_at = post_times()
  var free_at: MonotonicTime? = none, first = 0
  for call in Timeline.received.calls {
    expect call.args.at == max(posted_at[first], free_at else posted_at[first])
    free_at = call.args.at + delivery_time
    first += call.args.count
  }
}

fn expect_no_early_flush(settings: Settings) {
  var first = 0
  for call in Timeline.posted.calls {
    waited = call.args.at - Timeline.queued.calls[first].args.at
    expect call.args.size >= settings.threshold or waited >= settings.max_wait
    first += call.args.size
  }
}

// Expects every rule of a run whose settings don't change.
pub fn expect_every_rule(settings: Settings, pauses: [List<Duration>]) {
  expect_fresh_credit_reads()
  expect before Ring.post(batch) {
    batch.size >= settings.threshold
      or (last Outbox.backlog returned some(backlog) and backlog.oldest_wait >= settings.max_wait)
  }

  expect_no_early_flush(settings)
  expect CurrentPeriod.record.calls.map(call => call.args.size)
    == posted_batches().map(batch => batch.size)

  queued = Outbox.add.calls.map(call => call.args.message)
  expect posted_batches().flat_map(batch => batch) == queued
  expect Delivered.all() == queued
  for producer, own in pauses {
    expect queued.filter(message => message[0] == producer)
      == List.filled_by(own.size, number => numbered(producer, number))
  }
}

// Expects that this stretch went by the settings, and that the report counts just its posts.
fn expect_period(report: Str, settings: Settings, start: Progress, end: Progress) {
  for call in Timeline.queued.calls[start.queued..end.queued] {
    expect call.args.own_ahead < settings.slots
  }

  earlier = Timeline.posted.calls[..start.posts].sum(call => call.args.size)
  var total = earlier
  for call in Timeline.posted.calls[start.posts..end.posts] {
    waited = call.args.at - Timeline.queued.calls[total].args.at
    expect call.args.size >= settings.threshold or waited >= settings.max_wait
    total += call.args.size
    expect total - call.args.delivered <= settings.slots
  }

  posts = end.posts - start.posts
  expect report.starts_with(
    if posts == 0 { "no batches" } else { "{totals(total - earlier, posts)}, " }
  )
  expect report.contains("\nslots: {settings.slots}\n")
  expect report.ends_with("whole run: {totals(total, end.posts)}")
}

// Expects that every message came through, and that each period went by its own settings.
pub fn expect_every_period(first: Settings, pauses: [List<Duration>]) {
  expect_fresh_credit_reads()
  expect Delivered.all() == Outbox.add.calls.map(call => call.args.message)
  expect Delivered.all().size == pauses.sum(own => own.size)

  var settings = first, start = Progress { queued: 0, posts: 0 }
  for at, call in Timeline.changed.calls {
    expect_period(Timeline.reported.calls[at].args.report, settings, start, call.args.after)
    settings = call.args.settings
    start = call.args.after
  }

  last_report = Timeline.reported.calls[Timeline.changed.calls.size].args.report
  expect_period(last_report, settings, start, progress())
}
