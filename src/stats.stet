// Counts how full the batches were, for operators.
import ./batches { Threshold }

table Fullness   | label: Str {
  under_quarter  | "under 25%"
  quarter        | "25-49%"
  half           | "50-74%"
  three_quarters | "75-99%"
  full           | "100-199%"
  double         | "200% or more"
}

fn fullness(size: Size, threshold: Threshold) -> Fullness {
  claim (result is :full | :double) == (size >= threshold)

  match size * 4 / threshold {
    0 => :under_quarter
    1 => :quarter
    2 => :half
    3 => :three_quarters
    4..=7 => :full
    else => :double
  }
}

pub data Totals { messages: Int = 0, batches: Int = 0 }

pub fn Totals.plus(self, other: Totals) -> Totals {
  Totals { messages: @messages + other.messages, batches: @batches + other.batches }
}

pub fn Totals.text(self) -> Text {
  "{@messages.with_noun("message", "messages")} in {@batches.with_noun("batch", "batches")}"
}

// How long some messages waited. Their total can outgrow a Duration in a run of a few weeks.
pub data Waits { total_micros: i128 = 0, longest: Duration = 0s }

pub fn Waits.plus(self, other: Waits) -> Waits {
  Waits { total_micros: @total_micros + other.total_micros, longest: max(@longest, other.longest) }
}

pub type Tally {
  pub readonly threshold: Threshold,
  messages: Int = 0,
  batches: Map<Fullness, Int> = Map.of(Fullness.all, level => (level, 0)),
  short_of_credit: Int = 0,
  short_of_messages: Int = 0,
}
  claim every method { @threshold == old @threshold }

pub spec fn Tally.is_empty(self) -> Bool {
  @messages == 0
    and @batches.values().sum() == 0
    and @short_of_credit == 0
    and @short_of_messages == 0
}

pub fn Tally.new(threshold: Threshold) -> Tally {
  claim result.threshold == threshold and result.is_empty()

  Tally { threshold }
}

// Counts a batch that was posted against this much credit.
pub fn Tally.record(edit self, size: Size, credit: Size) {
  claim @messages == old @messages + size
  claim @batches.values().sum() == (old @batches).values().sum() + 1

  // A small batch has one reason, and a full one has none.
  claim if size <= credit {
    credit_flushes = @short_of_credit - old @short_of_credit
    message_flushes = @short_of_messages - old @short_of_messages
    credit_flushes == (if credit < @threshold { 1 } else { 0 })
      and credit_flushes + message_flushes == (if size < @threshold { 1 } else { 0 })
  }

  @messages += size
  @batches.get_or_insert(fullness(size, @threshold), 0) += 1
  if credit < @threshold {
    @short_of_credit += 1
  } else if size < @threshold {
    @short_of_messages += 1
  }
}

pub fn Tally.totals(self) -> Totals {
  claim result.messages == @messages and result.batches == @batches.values().sum()

  Totals { messages: @messages, batches: @batches.values().sum() }
}

pub fn Tally.report(self) -> Text {
  totals = @totals()
  if totals.batches == 0 { return "no batches were posted" }

  average = F64(totals.messages) / F64(totals.batches)
  var lines: List<Text> = [
    "{totals.text()}, {average.to_fixed(1)} on average",
    "timed flushes: {@short_of_messages} short of messages, {@short_of_credit} short of credit",
    "batches by size, as a share of the threshold ({@threshold}):",
  ]

  for level, count in @batches { lines.push("  {level.label.pad_end(12)} {count}") }
  lines.join("\n")
}
