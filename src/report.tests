test "times are rounded to a tenth of a millisecond, and have no commas" {
  expect [0s, 49us, 50us, 949us, 950us, 1h].map(time => milliseconds(time))
    == ["0.0 ms", "0.0 ms", "0.1 ms", "0.9 ms", "1.0 ms", "3600000.0 ms"]
  expect milliseconds(100_000_000h + 100us) == "360000000000000.1 ms"
}

expect batch_lines(Tally(), threshold: 8) == ["no batches were posted"]

test "the report gives the sizes, and why batches fell short" {
  var tally = Tally()
  tally.record(8, credit: 8, threshold: 8)
  tally.record(20, credit: 30, threshold: 8)
  tally.record(1, credit: 8, threshold: 8)
  tally.record(7, credit: 7, threshold: 8)
  tally.record(6, credit: 7, threshold: 8)
  expect batch_lines(tally, threshold: 8).join("\n") == """
    42 messages in 5 batches, 8.4 on average
    timed flushes: 1 short of messages, 2 short of credit
    batches by size, as a share of the threshold (8):
      under 25%    1
      25-49%       0
      50-74%       0
      75-99%       2
      100-199%     1
      200% or more 1
    """
}
