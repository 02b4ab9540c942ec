fn cuts_of(promotion: Promotion, key_count: Size) -> (Int, Int) {
  cuts = Course { max_keys: 5, min_keys: 1, timing: :either, promotion }.cuts(key_count)
  (cuts.first, cuts.last)
}

test "an odd number of keys has one middle" {
  expect cuts_of(each(:middle, :lower, :upper), 5) == (2, 2)
}

test "an even number of keys has two middles" {
  expect cuts_of(:middle, 6) == (2, 3)
  expect cuts_of(:lower, 6) == (2, 2)
  expect cuts_of(:upper, 6) == (3, 3)
}

test "a lopsided split still leaves each half its minimum" { expect cuts_of(:any, 6) == (1, 4) }

test "an early split has one key fewer to share out" {
  expect smaller_half(4, :overflow) == 2
  expect smaller_half(4, each(:early, :either)) == 1
  expect smaller_half(2, :early) == 0
}
