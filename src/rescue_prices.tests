import ./helpers { StandIn }
import ./shorthand { names, reviews }

// Two teammates want two reviews each, and only the stand-ins t and u can give any.
const pair = Round { members: names("ab"), reviews_each: 2, teams: [names("ab")] }

fn crew_of(round: Round, limit: Size) -> Crew {
  Crew.of(round, Helpers { stand_ins: names("tu").map(name => StandIn { name, limit }) })
}

// Tries every price in the list for a and b as authors, and for t and u as reviewers. The other
// prices are those that constrain least.
fn can_pass(round: Round, pairs: Str, choices: [Cost], limit: Size = 1) -> Bool {
  (crew, progress, chosen) = (crew_of(round, limit), Progress {}, reviews(pairs))
  earlier = crew.roster.earlier_pairs(crew.round)
  costs = CostTable.with_all_settled(crew.round, crew.roster, earlier, progress)
  (done, load) = (Workload.of([]), Workload.of(chosen))
  any digits in 0..choices.size.pow(4) {
    tried = List.filled_by(4, at => choices[digits / choices.size.pow(at) % choices.size])
    prices = Prices {
      as_reviewer: [Cost {}, Cost {}, tried[2], tried[3]],
      as_author: [tried[0], tried[1], Cost {}, Cost {}],
    }

    confirm(prices, crew, progress, costs, chosen, done, load)
  }
}

test "no prices excuse a review that's left out, or an uneven share" {
  choices = List.filled_by(5, at => Cost { lost: -at })
  expect can_pass(pair, each("ta ub", "tb ua"), choices)
  expect not can_pass(pair, each("", "ta", "ta ua"), choices)
}

test "no prices excuse help that isn't needed" {
  choices = [Cost {}, Cost { help: -1 }, Cost { help: 1 }, Cost { lost: -1 }]
  round = Round { ..pair, reviews_each: 1, teams: [] }
  expect can_pass(round, "ab ba", choices)
  expect not can_pass(round, each("ab ta", "ta ub"), choices)
}

test "no prices excuse piling the help on one helper" {
  choices = List.filled_by(4, at => Cost { help: -i32(at) })
  round = Round { ..pair, reviews_each: 1 }
  expect can_pass(round, each("ta ub", "tb ua"), choices, limit: 2)
  expect not can_pass(round, each("ta tb", "ua ub"), choices, limit: 2)
}
