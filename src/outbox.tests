import ./helpers { messages }

with Outbox = MessageQueue(producers: 2)

test "batches come out in the order that messages were added, whoever added them" {
  now = Clock.monotonic()
  for at, message in messages("a b c d e") { Outbox.add(at % 2, message, now) }
  expect Outbox.take_oldest(2) == messages("a b")
  expect Outbox.take_oldest(3) == messages("c d e")
  expect Outbox.backlog(now) is none
}

test "the wait is that of the oldest message that's still queued" {
  start = Clock.monotonic()
  Outbox.add(0, copy "a".bytes, start)
  Outbox.add(1, copy "b".bytes, start + 3s)
  expect Outbox.backlog(start + 5s) == Backlog { size: 2, oldest_wait: 5s }

  _ = Outbox.take_oldest(1)
  expect Outbox.backlog(start + 5s) == Backlog { size: 1, oldest_wait: 2s }
}

test "a batch's waits are those of its own messages" {
  start = Clock.monotonic()
  for delay in [0s, 3s, 4s] { Outbox.add(0, [], start + delay) }
  expect Outbox.waits(2, start + 5s) == Waits { total_micros: 7_000_000, longest: 5s }
}

test "each producer's queued messages are counted" {
  for producer in [0, 1, 0, 0] { Outbox.add(producer, [], Clock.monotonic()) }
  expect Outbox.queued_by(0) == 3 and Outbox.queued_by(1) == 1

  _ = Outbox.take_oldest(2)
  expect Outbox.queued_by(0) == 2 and Outbox.queued_by(1) == 0
}
