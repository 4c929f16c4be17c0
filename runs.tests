test "a run absorbs upward as far as the next gap" {
  var run = Run { first: 3, last: 65 }
  expect run.absorb_above(0b1011_1101) == 0b0011_1100
  expect run == Run { first: 3, last: 69 }
  expect run.absorb_above(0b1000_0001) == 0
  expect run == Run { first: 3, last: 69 }
}

test "a run absorbs downward as far as the next gap" {
  var run = Run.only(70)
  expect run.absorb_below(0b1011_1101) == 0b0011_1100
  expect run == Run { first: 66, last: 70 }
}

test "a whole block is absorbed at either end of the numbers" {
  all_bits = u64.max_value()
  var low = Run.only(64), high = Run.only(u64.max_value() - 64)
  expect low.absorb_below(all_bits) == all_bits and low.first == 0
  expect high.absorb_above(all_bits) == all_bits and high.last == u64.max_value()
}
