test "each level begins at its own share of the threshold" {
  sizes = [1, 24, 25, 49, 50, 74, 75, 99, 100, 199, 200]
  expect sizes.map(size => Int(fullness(size, threshold: 100))) == [0, 0, 1, 1, 2, 2, 3, 3, 4, 4, 5]
}
