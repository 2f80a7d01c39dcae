// The C++ standard gives this value for minstd_rand, which is the same sequence.
test "the 10,000th value from a seed of 1" {
  var dice = Dice.new(1)
  for _ in 0..10_000 { _ = dice.roll(6) }
  expect dice.current == 399_268_537
}

test "a number of sides that's out of range is a mistake, and draws nothing" {
  sides = each(Int.min_value(), -6, 0, 1_000_001, Int.max_value())
  var dice = Dice.new(7)
  expect dice.roll(sides) fails value.Mistake { .. }
  expect dice.current == 7
}
