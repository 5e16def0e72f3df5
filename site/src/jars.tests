fn holding(small: Liters, large: Liters) -> Jars {
  Jars { sizes: [3, 5, 0, 0], water: [small, large, 0, 0] }
}

test "a pour stops when the source runs dry" {
  expect holding(3, 1).outcome(0, 1) == :ran_dry
  expect holding(3, 1).after(:pour(0, 1)) == holding(0, 4)
}

test "a pour stops when the receiver brims" {
  expect holding(3, 3).outcome(0, 1) == :brimmed
  expect holding(3, 3).after(:pour(0, 1)) == holding(1, 5)
}

test "both can happen with the same drop" {
  expect holding(3, 2).outcome(0, 1) == :both
  expect holding(3, 2).after(:pour(0, 1)) == holding(0, 5)
}

test "filling and emptying touch one jar" {
  expect holding(1, 2).after(:fill(1)) == holding(1, 5)
  expect holding(1, 2).after(:empty(0)) == holding(0, 2)
}

test "nothing can be done with a jar that wasn't dealt" {
  move = each(Move.fill(2), Move.empty(2), Move.pour(0, 2), Move.pour(2, 0))
  expect not holding(1, 2).is_changed_by(move)
}
