// The text of a period's report.
import ./batches { Settings, Threshold }
import ./stats { Fullness, Tally, Totals, Waits }

// All that a report shows. The last two fields aren't the period's own.
pub data Report {
  period: Int,
  settings: Settings,
  lasted: Duration,
  tally: Tally,
  waits: Waits,
  held: Duration,
  queued: Size,
  whole_run: Totals,
}

table label(level: Fullness) -> Str {
  :under_quarter  => "under 25%"
  :quarter        => "25-49%"
  :half           => "50-74%"
  :three_quarters => "75-99%"
  :full           => "100-199%"
  :double         => "200% or more"
}

// This rounds in integers, since a float would misprint the longest settings.
fn milliseconds(time: Duration) -> Text {
  tenths = (time.micros() + 50) / 100
  "{tenths / 10}.{tenths % 10} ms"
}

fn describe(totals: Totals) -> Text {
  messages = totals.messages.with_noun("message", "messages")
  "{messages} in {totals.batches.with_noun("batch", "batches")}"
}

// Returns the lines that say how full the batches were.
fn batch_lines(tally: Tally, threshold: Threshold) -> List<Text> {
  totals = tally.totals()
  if totals.batches == 0 { return ["no batches were posted"] }

  average = F64(totals.messages) / F64(totals.batches)
  var lines: List<Text> = [
    "{describe(totals)}, {average.to_fixed(1)} on average",
    "timed flushes: {tally.short_of_messages} short of messages, "
      + "{tally.short_of_credit} short of credit",
    "batches by size, as a share of the threshold ({threshold}):",
  ]

  for level, count in tally.batches { lines.push("  {label(level).pad_end(12)} {count}") }
  lines
}

pub fn Report.text(self) -> Text {
  var lines = batch_lines(@tally, @settings.threshold)
  lines.push(
    "period {@period}: threshold {@settings.threshold}, "
      + "max-wait {milliseconds(@settings.max_wait)}, lasted {milliseconds(@lasted)}"
  )
  lines.push("slots: {@settings.slots}")

  messages = @tally.totals().messages
  if messages > 0 {
    average = @waits.average(messages)
    lines.push("waits: {milliseconds(average)} on average, {milliseconds(@waits.longest)} at most")
  }

  lines.push("held for credit: {milliseconds(@held)}")
  lines.push("queued now: {@queued}")
  lines.push("whole run: {describe(@whole_run)}")
  lines.join("\n")
}
