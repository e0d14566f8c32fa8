test "there are four steps to each doubling" {
  expect [0, 7, 8, 9, 17, 4096, 4097, 5000].map(size => step_for(size))
    == [0, 7, 8, 10, 20, 4096, 5120, 5120]
  expect step_for((1 << 56) - 1) == 1 << 56
}
