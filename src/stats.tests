test "each level begins at its own share of the threshold" {
  sizes = [1, 24, 25, 49, 50, 74, 75, 99, 100, 199, 200]
  expect sizes.map(size => Int(fullness(size, threshold: 100))) == [0, 0, 1, 1, 2, 2, 3, 3, 4, 4, 5]
}

expect Tally(threshold: 8).report() == "no batches were posted"

test "the report gives the sizes, and why batches fell short" {
  var tally = Tally(threshold: 8)
  tally.record(8, credit: 8)
  tally.record(20, credit: 30)
  tally.record(1, credit: 8)
  tally.record(7, credit: 7)
  tally.record(6, credit: 7)
  expect tally.report() == """
    42 messages in 5 batches, 8.4 on average
    timed flushes: 1 short of messages, 2 short of credit
    batches by size, as a share of the threshold (8):
      under 25%    1
      25-49%       0
      50-74%       0
      75-99%       2
      100-199%     1
      200% or more 1
    """
}
