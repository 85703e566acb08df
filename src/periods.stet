// A period is a stretch of the run under one set of settings. It holds those settings along with
// the counts of what they did, so that neither can change without the other.
import ./batches { Settings }
import ./outbox { Outbox }
import ./report { Report }
import ./ring { Ring }
import ./stats { Tally, Totals, Waits }
import ./wakeups { without_waiting }

pub shared port CurrentPeriod = Period { settings, record, add_time_held, start_next, report }

pub type Period {
  number: Int = 1,
  settings: Settings,
  began_at: MonotonicTime,
  tally: Tally = Tally(),
  waits: Waits = Waits {},
  held: Duration = 0s,  // for credit, up to `held_counted_at`
  held_counted_at: MonotonicTime,
  earlier: Totals = Totals {},  // of all the periods before this one
}
  // All that a period has counted was counted under its own settings.
  claim every method { @settings == old @settings or @is_empty() }

spec fn Period.is_empty(self) -> Bool {
  @tally.is_empty() and @waits == Waits {} and @held == 0s and @held_counted_at == @began_at
}

pub fn Period.first(settings: Settings, now: MonotonicTime) -> Period {
  claim result.settings == settings and result.is_empty() and result.began_at == now
  claim result.number == 1 and result.earlier == Totals {}

  Period { settings, began_at: now, held_counted_at: now }
}

pub fn Period.settings(self) -> Settings {
  claim result == @settings

  @settings
}

// Counts a batch that was posted against this much credit.
pub fn Period.record(edit self, size: Size, credit: Size, waits: Waits) {
  claim @tally.totals().messages == (old @tally).totals().messages + size
  claim @tally.totals().batches == (old @tally).totals().batches + 1
  claim @waits.total_micros == old @waits.total_micros + waits.total_micros
  claim @waits.longest == max(old @waits.longest, waits.longest)
  claim identical(self, Period { ..old self, tally: @tally, waits: @waits })
  claim Tally.record.calls.size == 1
  claim before Tally.record(_, counted, against, threshold) {
    counted == size and against == credit and threshold == old @settings.threshold
  }

  @tally.record(size, credit, @settings.threshold)
  @waits = @waits.plus(waits)
}

pub fn Period.add_time_held(
  edit self,
  oldest_wait: Duration,
  full_for: Duration,
  credit: Size,
  now: MonotonicTime,
) {
  claim identical(self, Period { ..old self, held: @held, held_counted_at: now })

  @held += @settings.time_held(oldest_wait, full_for, credit, span: now - @held_counted_at)
  @held_counted_at = now
}

fn Period.whole_run(self) -> Totals {
  claim result.messages == @earlier.messages + @tally.totals().messages
  claim result.batches == @earlier.batches + @tally.totals().batches

  @earlier.plus(@tally.totals())
}

// Replaces this period with one that starts from zero.
pub fn Period.start_next(edit self, settings: Settings, now: MonotonicTime) {
  claim @settings == settings and @is_empty() and @began_at == now and @number == old @number + 1

  // What the ended period counted stays in the whole run, once.
  claim @whole_run() == (old self).whole_run()

  self = Period { ..Period.first(settings, now), number: @number + 1, earlier: @whole_run() }
  wakeups.sender.wake_all()
}

pub fn Period.report(self, queued: Size, now: MonotonicTime) -> Text {
  figures = Report {
    period: @number,
    settings: @settings,
    lasted: now - @began_at,
    tally: @tally,
    waits: @waits,
    held: @held,
    queued,
    whole_run: @whole_run(),
  }

  figures.text()
}

// Brings the time held for credit up to now. Call it before each post, grant and resize. It looks
// back at the queue's stamps, so it also finds a stall that no task saw, as while a slow disk
// blocks them.
pub fn count_held(now: MonotonicTime) {
  backlog = Outbox.backlog(now) else return
  full_for = Outbox.time_with(CurrentPeriod.settings().threshold, now)
  CurrentPeriod.add_time_held(backlog.oldest_wait, full_for, Ring.free_slots(), now)
}

fn report_at(now: MonotonicTime) -> Text {
  count_held(now)
  CurrentPeriod.report(Outbox.size(), now)
}

// Returns the report of the current period so far.
pub fn report_so_far() -> Text { report_at(Clock.monotonic()) }

// Puts these settings in force, and returns the last report of the period that this ends. Returns
// none if they're in force already.
pub fn change(settings: Settings) -> Text? {
  // A period ends just when the settings differ, and its report goes up to the next one's start.
  claim any CurrentPeriod.settings returned in_force { (result is none) == (settings == in_force) }
  claim CurrentPeriod.start_next.calls.size == if result is none { 0 } else { 1 }
  claim before CurrentPeriod.start_next(next, began_at) {
    next == settings and last CurrentPeriod.report(_, ended_at) returned _ and ended_at == began_at
  }

  // The ring is resized along with each new period, and to that period's slots.
  claim Ring.resize.calls.size == CurrentPeriod.start_next.calls.size
  claim before Ring.resize(slots) { slots == settings.slots }

  claim if result is some(text) { last CurrentPeriod.report returned report and text == report }

  // No batch can be posted between the report and the next period, and so go unreported.
  without_waiting(() => {
    if settings == CurrentPeriod.settings() { return none }
    now = Clock.monotonic()
    last_report = report_at(now)
    CurrentPeriod.start_next(settings, now)
    Ring.resize(settings.slots)
    Outbox.wake_producers()
    last_report
  })
}
