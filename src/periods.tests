const policy = Policy { threshold: 8, max_wait: 250ms }

test "times are rounded to a tenth of a millisecond, and have no commas" {
  expect [0s, 49us, 50us, 949us, 950us, 1h].map(time => milliseconds(time))
    == ["0.0 ms", "0.0 ms", "0.1 ms", "0.9 ms", "1.0 ms", "3600000.0 ms"]
  expect milliseconds(100_000_000h + 100us) == "360000000000000.1 ms"
}

test "a period without a batch is still reported" {
  start = Clock.monotonic()
  expect Period.first(policy, start).report(queued: 3, start + 12345.6ms) == """
    no batches were posted
    period 1: threshold 8, max-wait 250.0 ms, lasted 12345.6 ms
    queued now: 3
    whole run: 0 messages in 0 batches
    """
}
