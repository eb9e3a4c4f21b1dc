import ./shorthand { names, reviews }

fn passes(prices: Prices, round: Round, pairs: Str, progress: Progress = Progress {}) -> Bool {
  (roster, spare) = (Roster.of(round), progress.spare_reviews(round))
  costs = CostTable.of(round, roster, roster.earlier_pairs(round), progress, spare)
  prices.confirm(round, roster, progress, costs, reviews(pairs))
}

fn in_repeats(as_reviewer: [Int], as_author: [Int]) -> Prices {
  Prices {
    as_reviewer: as_reviewer.map(repeats => Cost { repeats }),
    as_author: as_author.map(repeats => Cost { repeats }),
  }
}

const three = Round { members: names("abc"), reviews_each: 1 }
const four = Round { members: names("abcd"), reviews_each: 1 }

test "a fresh assignment needs no prices" {
  expect passes(in_repeats([0; 3], [0; 3]), Round { ..three, earlier: reviews("ba") }, "ab bc ca")
}

test "a repeat that can't be avoided passes at the right prices" {
  round = Round { ..three, earlier: reviews("ab ac ac") }
  expect passes(in_repeats([1, 0, 0], [0; 3]), round, "ab bc ca")
  expect not passes(in_repeats([0; 3], [0; 3]), round, "ab bc ca")
}

test "no prices excuse a repeat that could be avoided" {
  round = Round { ..three, earlier: reviews(each("ab", "ab ab ac")) }
  for digits in 0..3.pow(6) {
    prices = List.filled_by(6, at => digits / 3.pow(at) % 3)
    expect not passes(in_repeats(prices[..3], prices[3..]), round, "ab bc ca")
  }
}

test "a fresh author is noticed behind a run of teammates" {
  round = Round { members: names("abcdef"), reviews_each: 1, teams: [names("abc")] }
  prices = in_repeats([1, 0, 0, 0, 0, 0], [0; 6])
  assigned = "ad be cf da eb fc"
  expect passes(prices, Round { ..round, earlier: reviews("ad ae af") }, assigned)
  expect not passes(prices, Round { ..round, earlier: reviews(each("ad ae", "ad af")) }, assigned)
}

test "a needless cancellation or extra is caught" {
  zero = in_repeats([0; 4], [0; 4])
  under_way = Progress { assigned: reviews("ab bc cd da") }
  expect passes(zero, four, "ab bc cd da", under_way)
  expect not passes(zero, four, "ab ba cd dc", under_way)
  dropped = Progress { finished: reviews("cd da"), dropouts: ["d"] }
  expect passes(zero, four, "ab bc cd da", dropped)
  expect not passes(zero, four, "ab bc ca", dropped)
}

test "a dropout's price or a missing one is caught" {
  dropped = Progress { dropouts: ["d"] }
  expect passes(in_repeats([0; 4], [0; 4]), four, "ab bc ca", dropped)
  expect not passes(in_repeats([0, 0, 0, 1], [0; 4]), four, "ab bc ca", dropped)
  expect not passes(in_repeats([0; 4], [0, 0, 0, 1]), four, "ab bc ca", dropped)
  expect not passes(in_repeats([0; 3], [0; 4]), four, "ab bc ca", dropped)
}
