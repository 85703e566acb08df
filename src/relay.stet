// Runs the producers, the sender and the consumer side by side.
import tasks
import ./outbox { Outbox, Producer }
import ./periods { CurrentPeriod }
import ./ring { Message, Ring }
import ./sender
import ./side_task
import ./wakeups

// Each producer has a share of the queue of its own, so that a busy one can't crowd out a quiet
// one. With a ring's worth, any one of them can fill a batch by itself.
fn has_room(producer: Producer) -> Bool {
  claim last Outbox.queued_by(owner) returned count
    and owner == producer
    and last CurrentPeriod.settings returned in_force
    and result == (count < in_force.slots)

  Outbox.queued_by(producer) < CurrentPeriod.settings().slots
}

fn wait_for_room(producer: Producer) {
  _ = wakeups.producer(producer).wait_until(() => has_room(producer))
}

// Queues a message, and returns once this producer has room for another. A cancel ends only the
// waits, so that a producer is never left holding a message.
pub fn queue(producer: Producer, take message: Message) {
  // The message is queued once, unchanged, and its wait starts now.
  claim Outbox.add.calls.size == 1
  claim before Outbox.add(owner, queued, queued_at) {
    owner == producer
      and queued == message
      and last Clock.monotonic returned now
      and queued_at == now
  }

  wait_for_room(producer)  // The slots may have been lowered while the message was being read.
  Outbox.add(producer, message, Clock.monotonic())
  wait_for_room(producer)
  _ = tasks.yield_now()
}

// A claim can't name a function parameter's calls, so each delivery goes through here.
fn hand_over<E>(messages: [Message], deliver: fn([Message]) fails E) { deliver(messages) }

// Delivers what's in the ring, and only then grants its slots back as credit. Returns false if the
// ring was empty.
fn deliver_unread<E>(deliver: fn([Message]) fails E) -> Bool {
  // What's received is delivered once, just as it was received.
  claim Ring.receive.calls.size == 1
  claim before hand_over(messages, _) {
    hand_over never called and last Ring.receive returned received and messages == received
  }

  claim after Ring.receive returned received { received.is_empty() or hand_over called }

  // Just as many slots are granted, once, and only if the delivery succeeded.
  claim before Ring.grant(count) {
    Ring.grant never called
      and hand_over returned _
      and last Ring.receive returned received
      and count == received.size
  }

  claim after hand_over returned _ { Ring.grant called }
  claim if succeeds { hand_over never failed and result == Ring.grant called }

  messages = Ring.receive()
  if messages.is_empty() { return false }
  hand_over(messages, deliver)
  periods.count_held(Clock.monotonic())
  Ring.grant(messages.size)
  true
}

// Delivers messages until the ring is closed and empty.
fn consume<E>(deliver: fn([Message]) fails E) {
  claim never uses Ring.receive except [deliver_unread]
  claim never uses Ring.grant except [deliver_unread]
  claim never uses hand_over except [deliver_unread]
  claim if succeeds {
    last Ring.is_finished returned true and deliver_unread never failed
  }

  while not Ring.is_finished() {
    if not deliver_unread(deliver) { _ = wakeups.consumer.wait() }
    if tasks.cancel_reason() is some(reason) { fail reason }
  }
}

// Returns the result of `produce`, once everything that it queued has been delivered. A cancel only
// reaches `produce`, so that it loses no message. If `deliver` fails, `produce` is canceled.
pub fn run<R: Owned, E>(produce: fn() -> R, deliver: concurrent fn([Message]) fails E) -> R {
  side_task.run(
    produce,
    () => Outbox.close(),
    () => { _ = tasks.all(() => sender.run(), () => consume(deliver)) },
  )
}
