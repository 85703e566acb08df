const settings = Settings { threshold: 4, max_wait: 100ms, slots: 9 }

fn backlog(size: Size, oldest_wait: Duration) -> Backlog { Backlog { size, oldest_wait } }

test "a batch needs a threshold of both messages and credit" {
  expect settings.batch_size(backlog(3, 0s), credit: 9) == 0
  expect settings.batch_size(backlog(9, 0s), credit: 3) == 0
  expect settings.batch_size(backlog(4, 0s), credit: 4) == 4
}

test "a batch is as large as the messages and the credit allow" {
  expect settings.batch_size(backlog(6, 0s), credit: 9) == 6
  expect settings.batch_size(backlog(9, 0s), credit: 6) == 6
}

test "a partial batch is flushed from the moment that the wait is over" {
  expect settings.batch_size(backlog(2, 100ms - 1us), credit: 9) == 0
  expect settings.batch_size(backlog(2, 100ms), credit: 9) == 2
}

test "even a flush stays within the credit" {
  expect settings.batch_size(backlog(9, 24h), credit: 1) == 1
  expect settings.batch_size(backlog(9, 24h), credit: 0) == 0
}

test "with no wait, a message goes out at once" {
  expect Settings { ..settings, max_wait: 0s }.batch_size(backlog(1, 0s), credit: 9) == 1
}

test "the time until a flush counts down from the wait" {
  expect settings.time_until_flush(backlog(1, 30ms)) == 70ms
  expect settings.time_until_flush(backlog(1, 100ms)) is none
}

test "with no credit, a batch is held from when it's full or overdue, whichever came first" {
  expect settings.time_held(100ms, full_for: 0s, credit: 0, span: 1h) == 0s
  expect settings.time_held(130ms, full_for: 10ms, credit: 0, span: 1h) == 30ms
  expect settings.time_held(130ms, full_for: 50ms, credit: 0, span: 1h) == 50ms
  expect settings.time_held(130ms, full_for: 50ms, credit: 0, span: 20ms) == 20ms
}

test "with some credit, a full batch is held only until it's overdue" {
  expect settings.time_held(90ms, full_for: 50ms, credit: 3, span: 1h) == 50ms
  expect settings.time_held(130ms, full_for: 50ms, credit: 3, span: 1h) == 20ms
  expect settings.time_held(130ms, full_for: 50ms, credit: 3, span: 25ms) == 0s
  expect settings.time_held(90ms, full_for: 50ms, credit: 4, span: 1h) == 0s
}
