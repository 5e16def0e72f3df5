fn lengths(start: Jars) -> List<(Liters, Int)> {
  recipes_from(start).map(recipe => (recipe.liters, recipe.moves.size)).sorted()
}

test "jars of 3 and 5 measure 4 in the six moves that the riddle is known for" {
  expect lengths(Jars([3, 5, 0, 0])) == [(1, 4), (2, 2), (3, 1), (4, 6), (5, 1)]
}

test "even jars measure only even amounts" {
  expect lengths(Jars([4, 10, 0, 0])) == [(2, 4), (4, 1), (6, 2), (8, 4), (10, 1)]
}

test "water that is already measured takes no moves" {
  jars = Jars([3, 5, 0, 0]).after(:fill(1)).after(:pour(1, 0))
  expect lengths(jars) == [(1, 4), (2, 0), (3, 0), (4, 4), (5, 1)]
}
