fn tariff_for(accounts: [(Int, Int)]) -> Tariff {
  var tariff = Tariff.flat_at_first()
  for (fixed, most) in accounts { tariff.add_account(fixed, most) }
  tariff
}

fn first_costs(tariff: Tariff, count: Size) -> List<Int> {
  List.filled_by(count, at => tariff.cost(at + 1))
}

test "costs are flat at first, then exact around the guess, and then in ever smaller steps" {
  var tariff = tariff_for([(0, 8), (0, 8)])
  expect first_costs(tariff, 8) == [1, 1, 1, 1, 1, 1, 1, 1]
  tariff.refine([5, 0])
  expect first_costs(tariff, 8) == [1, 1, 3, 4, 4, 4, 4, 4]
  tariff.refine([3, 2])
  expect first_costs(tariff, 8) == [1, 1, 3, 4, 5, 5, 5, 5]
}

test "a tariff may have its first costs exact from the start" {
  var tariff = Tariff.exact_at_first()
  tariff.add_account(0, 8)
  expect first_costs(tariff, 8) == [1, 2, 3, 4, 4, 4, 4, 4]
}

test "the guess allows for limits, and for what is fixed" {
  tariff = tariff_for([(0, 1), (6, 10), (0, 10)])
  expect [0, 2, 3, 7, 8, 9, 10].map(needed => highest_level_below(tariff.accounts, needed))
    == [0, 0, 1, 5, 6, 6, 7]
}

test "a second guess leaves out a count that couldn't reach the first" {
  var tariff = tariff_for([(0, 16), (0, 16), (0, 16)])
  for _ in 0..3 { tariff.refine([1, 10, 10]) }
  expect tariff.levels == [6, 9] and tariff.step == 8
}

test "refining lowers no cost, keeps them in order and ends with the exact ones" {
  (fixed, most) = (each(0, 3), each(1..20))
  added = [each(0..=2), each(0..=most)]
  var tariff = tariff_for([(0, 2), (fixed, most)])
  while not tariff.is_exact() {
    before = first_costs(tariff, fixed + most)
    tariff.refine(added)
    after = first_costs(tariff, fixed + most)
    expect after.is_sorted() and every at, cost in after { cost >= before[at] }
  }

  expect first_costs(tariff, fixed + most) == List.filled_by(fixed + most, at => at + 1)
}
