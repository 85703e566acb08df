// Counts how full the batches were, and how long their messages waited.
import ./batches { Threshold }

// A batch's size, as a share of the threshold.
pub type Fullness = under_quarter | quarter | half | three_quarters | full | double

fn fullness(size: Size, threshold: Threshold) -> Fullness {
  claim (result is :full | :double) == (size >= threshold)

  match size * 4 / threshold {
    0 => :under_quarter
    1 => :quarter
    2 => :half
    3 => :three_quarters
    4..=7 => :full
    else => :double
  }
}

pub data Totals { messages: Int = 0, batches: Int = 0 }

pub fn Totals.plus(self, other: Totals) -> Totals {
  Totals { messages: @messages + other.messages, batches: @batches + other.batches }
}

// How long some messages waited. Their total can outgrow a Duration in a run of a few weeks.
pub data Waits { total_micros: i128 = 0, longest: Duration = 0s }

pub fn Waits.plus(self, other: Waits) -> Waits {
  Waits { total_micros: @total_micros + other.total_micros, longest: max(@longest, other.longest) }
}

// Returns the average wait of this many messages, rounded down to a microsecond.
pub fn Waits.average(self, messages: Int) -> Duration {
  require messages > 0

  Int(@total_micros / messages) * 1us
}

pub type Tally {
  messages: Int = 0,
  pub readonly batches: Map<Fullness, Int> = Map.of(Fullness.all, level => (level, 0)),
  pub readonly short_of_credit: Int = 0,
  pub readonly short_of_messages: Int = 0,
}

pub spec fn Tally.is_empty(self) -> Bool {
  @messages == 0
    and @batches.values().sum() == 0
    and @short_of_credit == 0
    and @short_of_messages == 0
}

pub fn Tally.new() -> Tally {
  claim result.is_empty()

  Tally {}
}

// Counts a batch that was posted against this much credit, and under this threshold.
pub fn Tally.record(edit self, size: Size, credit: Size, threshold: Threshold) {
  claim @messages == old @messages + size
  claim @batches.values().sum() == (old @batches).values().sum() + 1

  // A small batch has one reason, and a full one has none.
  claim if size <= credit {
    credit_flushes = @short_of_credit - old @short_of_credit
    message_flushes = @short_of_messages - old @short_of_messages
    credit_flushes == (if credit < threshold { 1 } else { 0 })
      and credit_flushes + message_flushes == (if size < threshold { 1 } else { 0 })
  }

  @messages += size
  @batches.get_or_insert(fullness(size, threshold), 0) += 1
  if credit < threshold {
    @short_of_credit += 1
  } else if size < threshold {
    @short_of_messages += 1
  }
}

pub fn Tally.totals(self) -> Totals {
  claim result.messages == @messages and result.batches == @batches.values().sum()

  Totals { messages: @messages, batches: @batches.values().sum() }
}
