// A period is a stretch of the run under one pair of settings. It holds those settings along with
// the counts of what they did, so that neither can change without the other.
import ./batches { Policy }
import ./outbox { Outbox }
import ./ring { Ring }
import ./stats { Tally, Waits }

pub shared port CurrentPeriod = Period { policy, record, count_held, report }

pub type Period {
  number: Int = 1,
  policy: Policy,
  began_at: MonotonicTime,
  tally: Tally,
  waits: Waits = Waits {},
  held: Duration = 0s,  // for credit, up to `held_counted_at`
  held_counted_at: MonotonicTime,
}
  claim @tally.threshold == @policy.threshold

pub fn Period.first(policy: Policy, now: MonotonicTime) -> Period {
  claim result.policy == policy and result.tally.is_empty()

  Period { policy, began_at: now, tally: Tally(policy.threshold), held_counted_at: now }
}

pub fn Period.policy(self) -> Policy {
  claim result == @policy

  @policy
}

// Counts a batch that was posted against this much credit.
pub fn Period.record(edit self, size: Size, credit: Size, waits: Waits) {
  @tally.record(size, credit)
  @waits = @waits.plus(waits)
}

pub fn Period.count_held(
  edit self,
  oldest_wait: Duration,
  full_for: Duration,
  credit: Size,
  now: MonotonicTime,
) {
  @held += @policy.time_held(oldest_wait, full_for, credit, span: now - @held_counted_at)
  @held_counted_at = now
}

// This rounds in integers, since a float would misprint the longest settings.
fn milliseconds(time: Duration) -> Text {
  tenths = (time.micros() + 50) / 100
  "{tenths / 10}.{tenths % 10} ms"
}

pub fn Period.report(self, queued: Size, now: MonotonicTime) -> Text {
  var lines: List<Text> = [
    @tally.report(),
    "period {@number}: threshold {@policy.threshold}, max-wait {milliseconds(@policy.max_wait)}, "
      + "lasted {milliseconds(now - @began_at)}",
  ]

  messages = @tally.totals().messages
  if messages > 0 {
    average = Int(@waits.total_micros / messages) * 1us
    lines.push("waits: {milliseconds(average)} on average, {milliseconds(@waits.longest)} at most")
  }

  lines.push("held for credit: {milliseconds(@held)}")
  lines.push("queued now: {queued}")
  lines.push("whole run: {@tally.totals().text()}")
  lines.join("\n")
}

// Brings the time held for credit up to now. Call it before each post and each grant. It looks back
// at the queue's stamps, so it also finds a stall that no task saw, as while a slow disk blocks
// them.
pub fn count_held(now: MonotonicTime) {
  oldest_wait = Outbox.time_with(1, now)
  full_for = Outbox.time_with(CurrentPeriod.policy().threshold, now)
  CurrentPeriod.count_held(oldest_wait, full_for, Ring.free_slots(), now)
}

// Returns the report of the current period so far.
pub fn report() -> Text {
  now = Clock.monotonic()
  count_held(now)
  CurrentPeriod.report(Outbox.size(), now)
}
