fn contents_after(seen: [Observation]) -> Contents {
  var contents = Contents {}
  for observation in seen { contents = contents.after(observation) }
  contents
}

test "what is left after brimming the small jar is the large one less the small one" {
  contents = contents_after([:filled(1), :poured(1, 0, :brimmed)])
  expect contents.held[0].times == [1, 0, 0, 0]
  expect contents.held[1].times == [-1, 1, 0, 0]
}

test "a second small jar that fits says that the large one is more than twice its size" {
  contents = contents_after([:filled(0), :poured(0, 1, :ran_dry), :filled(0)])
  statement = contents.statement(0, 1, :ran_dry)
  expect statement.is_true_of([3, 7, 0, 0])
  expect not statement.is_true_of([3, 6, 0, 0])
  expect not statement.is_true_of([3, 5, 0, 0])
}

test "after a tie, one jar is plainly empty and the other plainly full" {
  contents = contents_after([:filled(1), :poured(1, 2, :both)])
  expect contents.held[1] == Amount {} and contents.held[2] == jarful(2)
}
