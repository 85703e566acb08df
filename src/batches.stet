// Decides when a batch is ready, and how large it is.

pub type Threshold = Int where it >= 1
pub type MaxWait = Duration where it >= 0s
pub type Slots = Int where 1 <= it <= 1 << 56  // This is any Size but 0.

// What operators tune.
pub data Settings { threshold: Threshold, max_wait: MaxWait, slots: Slots }

// The messages that are queued. There's at least one, or there would be no oldest.
pub data Backlog { size: Size, oldest_wait: Duration } where size >= 1

// Returns how many of the oldest messages to post now, which is 0 to hold them all back.
pub fn Settings.batch_size(self, backlog: Backlog, credit: Size) -> Size {
  claim result <= credit and result <= backlog.size

  // A small batch is a timed flush.
  claim if 0 < result < @threshold { backlog.oldest_wait >= @max_wait }

  // Neither a full batch nor an overdue message is held back.
  claim if backlog.size >= @threshold and credit >= @threshold { result >= @threshold }
  claim if backlog.oldest_wait >= @max_wait and credit > 0 { result > 0 }

  // A batch doesn't leave behind a message that it had credit for.
  claim result == 0 or result == credit or result == backlog.size

  size = min(backlog.size, credit)
  if size >= @threshold or backlog.oldest_wait >= @max_wait { size } else { 0 }
}

// Returns how long it is until the oldest message is overdue, or none if it already is.
pub fn Settings.time_until_flush(self, backlog: Backlog) -> Duration? {
  claim (result is none) == (backlog.oldest_wait >= @max_wait)
  claim if result is some(time) { time > 0s and time == @max_wait - backlog.oldest_wait }

  if backlog.oldest_wait >= @max_wait { none } else { @max_wait - backlog.oldest_wait }
}

// Returns for how much of the last `span` a batch was due but the credit allowed no post, if the
// credit hasn't changed and no message has left the queue in that time. A threshold's worth has
// been queued for `full_for`.
pub fn Settings.time_held(
  self,
  oldest_wait: Duration,
  full_for: Duration,
  credit: Size,
  span: Duration,
) -> Duration {
  claim if span >= 0s and full_for >= 0s { 0s <= result <= span }

  // It's the length of one stretch, which has just the moments at which a batch was held.
  claim if oldest_wait >= 0s and full_for >= 0s {
    ended = if credit == 0 { 0s } else { max(oldest_wait - @max_wait, 0s) }
    every ago: Duration {
      if 0s < ago <= span {
        is_full = full_for >= ago
        is_overdue = oldest_wait - ago >= @max_wait
        can_post = (is_full and credit >= @threshold) or (is_overdue and credit > 0)
        ((is_full or is_overdue) and not can_post) == (ended < ago <= ended + result)
      }
    }
  }

  full = min(full_for, span)
  overdue = min(max(oldest_wait - @max_wait, 0s), span)
  if credit == 0 { return max(full, overdue) }

  // This credit is too little for a full batch, but enough for a flush.
  if credit < @threshold { max(full - overdue, 0s) } else { 0s }
}
