import ./roster { Roster }
import ./shorthand { names, reviews }

const plain = Round { members: names("abc"), reviews_each: 1 }

fn first_number(round: Round, purpose: Purpose = :assignment) -> u64 {
  var rng = generator(round, Roster.of(round).earlier_pairs(round), purpose)
  rng.next()
}

test "rounds that differ in any one way get different numbers" {
  rounds = [
    plain,
    Round { ..plain, seed: -1 },
    Round { ..plain, reviews_each: 2 },
    Round { ..plain, members: ["ab", "c", ""] },
    Round { ..plain, teams: [names("ab")] },
    Round { ..plain, teams: [names("a"), names("b")] },
    Round { ..plain, forbidden: [("a", "b")] },
    Round { ..plain, forbidden: [("a", "b")], earlier: reviews("ab") },
    Round { ..plain, earlier: reviews("ab") },
    Round { ..plain, earlier: reviews("ba") },
    Round { ..plain, earlier: reviews("ab ab") },
  ]

  numbers = rounds.map(round => first_number(round)) + [first_number(plain, :rescue)]
  expect Set.of(numbers).size == numbers.size
}

test "an earlier review that names a non-member changes nothing" {
  expect first_number(Round { ..plain, earlier: reviews("az za") }) == first_number(plain)
}
