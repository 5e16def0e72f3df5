fn common_divisor(a: Int, b: Int) -> Int {
  if b == 0 { a } else { common_divisor(b, a % b) }
}

// This judges the rations by number theory, and shares nothing with the search.
test "each camel gets its own ration, which fits a jar and is a multiple of what the jars share" {
  terms = Terms { jar_count: each(2, 3, 4), smallest: 4, largest: 12 }
  deal = Deal(terms, 3, each(0..30))
  var divisor = 0
  for size in deal.sizes { divisor = common_divisor(divisor, size) }

  expect Set.of(deal.rations()).size == 3
  for liters in deal.rations() {
    expect liters % divisor == 0 and deal.sizes.any(size => size > liters)
    expect not deal.sizes.has(liters)
  }
}

test "a seed repeats its deal, and other seeds give others" {
  terms = Terms { jar_count: 3, smallest: 3, largest: 12 }
  expect Deal(terms, 2, 7) == Deal(terms, 2, 7)
  expect Set.of(List.filled_by(20, seed => Deal(terms, 2, seed).sizes)).size > 10
}

test "jars that allow no riddle still get a ration" {
  expect Deal(Terms { jar_count: 2, smallest: 1, largest: 2 }, 1, 0).rations().size == 1
}
