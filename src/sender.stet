// Moves batches from the outbox to the ring. A change of settings can take credit back, so no
// other task runs between a round's credit read and its post.
import tasks
import ./batches { Settings }
import ./outbox { Outbox }
import ./periods { CurrentPeriod }
import ./ring { Ring }
import ./wakeups { without_waiting }

type Round =
  | posted
  | idle(at_most: Duration)  // There's nothing to post until then, unless news comes first.
  | finished

// Reads the credit, and posts one batch if one is ready.
fn run_round(settings: Settings) -> Round {
  // Each post has a credit read of its own, and stays within it.
  claim before Ring.post(batch) {
    Ring.post never called and last Ring.credit returned credit and batch.size <= credit
  }

  // A small batch is a timed flush, and no batch is empty.
  claim before Ring.post(batch) {
    batch.size >= settings.threshold
      or (batch.size > 0
        and last Outbox.backlog returned some(backlog)
        and backlog.oldest_wait >= settings.max_wait)
  }

  // Waits are measured up to a time that this round read from the clock.
  claim before Outbox.backlog(until) { last Clock.monotonic returned now and until == now }

  // What's taken from the outbox is posted, just as it was taken.
  claim before Ring.post(batch) { last Outbox.take_oldest returned taken and batch == taken }
  claim Outbox.take_oldest.calls.size <= 1
  claim after Outbox.take_oldest(_) returned _ { Ring.post called }

  // If there's credit, a full batch or an overdue message is posted in this round.
  claim if result is not :posted {
    last Ring.credit returned credit
      and last Outbox.backlog returned queued
      and if queued is some(backlog) {
        min(backlog.size, credit) < settings.threshold
          and (credit == 0 or backlog.oldest_wait < settings.max_wait)
      }
  }

  claim (result is :posted) == Ring.post called

  // The report counts each batch once, against the credit that it was planned with.
  claim CurrentPeriod.record.calls.size == if result is :posted { 1 } else { 0 }
  claim before CurrentPeriod.record(size, recorded, _) {
    last Outbox.take_oldest returned taken
      and size == taken.size
      and last Ring.credit returned credit
      and recorded == credit
  }

  // The waits that it counts are those of the batch's own messages, up to this round's time.
  claim before CurrentPeriod.record(size, _, counted) {
    last Outbox.waits(count, until) returned waits
      and counted == waits
      and count == size
      and last Clock.monotonic returned now
      and until == now
  }

  claim before Outbox.waits { Outbox.take_oldest never called }

  // It's idle until just when the oldest message is overdue. Otherwise only news can help.
  claim if result is :idle(at_most) {
    last Outbox.backlog returned queued
      and if queued is some(backlog) and backlog.oldest_wait < settings.max_wait {
        at_most == settings.max_wait - backlog.oldest_wait
      } else {
        at_most == forever
      }
  }

  // It's finished just when nothing is queued and nothing more will be.
  claim if result is :finished {
    last Outbox.backlog returned none and last Outbox.is_closed returned true
  }

  claim if result is :idle(_) {
    last Outbox.backlog returned some(_) or last Outbox.is_closed returned false
  }

  credit = Ring.credit()
  now = Clock.monotonic()
  periods.count_held(now)

  // No producer runs between planning a batch against the credit and taking its messages.
  (waits, batch) = atomic Outbox {
    backlog = Outbox.backlog(now) else {
      return if Outbox.is_closed() { :finished } else { :idle(forever) }
    }

    size = settings.batch_size(backlog, credit)

    // A message that's already overdue is only waiting for credit, and a grant wakes the sender.
    if size == 0 {
      return :idle(settings.time_until_flush(backlog) else forever)
    }

    // The consumer's turn should come before those of the producers that this batch makes room for.
    // Otherwise they'd refill the queue first, and even an instant consumer would seem to hold it
    // up.
    wakeups.consumer.wake_all()
    (Outbox.waits(size, now), Outbox.take_oldest(size))
  }

  CurrentPeriod.record(batch.size, credit, waits)
  Ring.post(batch)
  :posted
}

// Posts every message until the outbox is closed and empty, and then closes the ring.
pub fn run() {
  claim never uses Ring.post except [run_round]
  claim never uses Outbox.take_oldest except [run_round]
  claim never uses CurrentPeriod.record except [run_round]

  // Each round goes by the settings that are in force as it starts.
  claim before run_round(used) {
    last CurrentPeriod.settings returned in_force and used == in_force
  }

  claim before run_round {
    after run_round returned _ { CurrentPeriod.settings called }
  }

  // The ring is closed once the last message has been posted, and no sooner.
  claim before Ring.close { last run_round returned :finished }
  claim if succeeds { Ring.close called }

  loop {
    // The period can't end between planning a batch by its settings and counting that batch.
    match without_waiting(() => run_round(CurrentPeriod.settings())) {
      :posted => {}
      // A round never waits, so no wake can be missed between it and this wait.
      :idle(at_most) => _ = wakeups.sender.wait(at_most)
      :finished => break
    }

    if tasks.cancel_reason() is some(reason) { fail reason }
  }

  Ring.close()
}
