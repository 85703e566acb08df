// Runs the producers, the sender and the consumer side by side.
import tasks
import ./batches { Policy }
import ./outbox { Outbox, Producer }
import ./ring { Message, Ring }
import ./sender
import ./wakeups

// Queues a message, and then waits while this producer has `share` or more queued. Each producer
// has a share of its own, so that a busy one can't crowd out a quiet one. The wait comes second so
// that a producer that's canceled is never left holding a message.
pub fn queue(producer: Producer, take message: Message, share: Size) {
  // The message is queued once, unchanged, and its wait starts now.
  claim Outbox.add.calls.size == 1
  claim before Outbox.add(owner, queued, queued_at) {
    owner == producer
      and queued == message
      and last Clock.monotonic returned now
      and queued_at == now
  }

  Outbox.add(producer, message, Clock.monotonic())
  _ = wakeups.producer(producer).wait_until(() => Outbox.queued_by(producer) < share)
  _ = tasks.yield_now()
}

// Delivers what's in the ring at each wakeup, and only then grants its slots back as credit.
fn consume<E>(deliver: fn([Message]) fails E) {
  while not Ring.is_finished() {
    messages = Ring.receive()
    if messages.is_empty() {
      _ = wakeups.consumer.wait()
    } else {
      deliver(messages)
      Ring.grant(messages.size)
    }

    if tasks.cancel_reason() is some(reason) { fail reason }
  }
}

// Returns the result of `produce`, once everything that it queued has been delivered. A cancel only
// reaches `produce`, so that it loses no message. If `deliver` fails, `produce` is canceled.
pub fn run<R: Owned, E>(
  policy: Policy,
  produce: fn() -> R,
  deliver: concurrent fn([Message]) fails E,
) -> R {
  (produced, _) = tasks.all(
    () => {
      outcome = produce()
      Outbox.close()
      outcome
    },
    () => tasks.uncanceled(forever, () => {
      _ = tasks.all(() => sender.run(policy), () => consume(deliver))
    }),
  )

  produced
}
