const settings = Settings { threshold: 8, max_wait: 250ms, slots: 2000 }

test "a period without a batch is still reported" {
  start = Clock.monotonic()
  expect Period.first(settings, start).report(queued: 3, start + 12345.6ms) == """
    no batches were posted
    period 1: threshold 8, max-wait 250.0 ms, lasted 12345.6 ms
    slots: 2000
    held for credit: 0.0 ms
    queued now: 3
    whole run: 0 messages in 0 batches
    """
}

test "the average wait is over messages, and not batches" {
  start = Clock.monotonic()
  var period = Period.first(settings, start)
  period.record(1, credit: 9, Waits { total_micros: 250_400, longest: 250.4ms })
  period.record(9, credit: 9, Waits { total_micros: 64_600, longest: 20ms })
  expect period.report(queued: 0, start).contains("\nwaits: 31.5 ms on average, 250.4 ms at most\n")
}

test "the waits of a long run may add up to more than any Duration" {
  start = Clock.monotonic()
  size = 10_000_000_000
  waits = Waits { total_micros: i128(size) * 1h.micros(), longest: 1h }
  var period = Period.first(settings, start)
  for _ in 0..3 { period.record(size, credit: size, waits) }
  expect period.report(queued: 0, start).contains("\nwaits: 3600000.0 ms on average, ")
}

test "the next period starts from zero, and has its own settings" {
  start = Clock.monotonic()
  var period = Period.first(settings, start)
  period.record(1099, credit: 2000, Waits { total_micros: 9_000_000, longest: 1s })
  period.record(1, credit: 1, Waits { total_micros: 1_000_000, longest: 1s })
  period.add_time_held(1s, full_for: 1s, credit: 0, start + 1s)
  period.start_next(Settings { threshold: 2, max_wait: 1ms, slots: 1024 }, start + 1s)
  period.record(2, credit: 2, Waits { total_micros: 600, longest: 500us })
  expect period.report(queued: 0, start + 3s) == """
    2 messages in 1 batch, 2.0 on average
    timed flushes: 0 short of messages, 0 short of credit
    batches by size, as a share of the threshold (2):
      under 25%    0
      25-49%       0
      50-74%       0
      75-99%       0
      100-199%     1
      200% or more 0
    period 2: threshold 2, max-wait 1.0 ms, lasted 2000.0 ms
    slots: 1024
    waits: 0.3 ms on average, 0.5 ms at most
    held for credit: 0.0 ms
    queued now: 0
    whole run: 1,102 messages in 3 batches
    """
}
