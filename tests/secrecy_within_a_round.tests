// Checks that a secret seed keeps a draw secret, as far as the round leaves any choice.

import peer_review { Progress, Review, Round, Shortage, assign }
import random
import ./model
import ./samples

// The reviews that every best assignment has, which anyone could work out.
fn forced(round: Round) -> List<Review> {
  choices = model.assignments(round, Progress {})
  least = choices.map(choice => model.harm(round, Progress {}, choice)).min()
  best = choices.filter(choice => model.harm(round, Progress {}, choice) == least)
  best[0].filter(review => best.all(choice => choice.has(review)))
}

// No other review may be there for every seed.
fn check(round: Round) {
  expected = Set.of(forced(round))
  var reseeded = copy round, constant = Set.of(assign(round))
  for seed in 0..500 {
    if constant == expected { break }
    reseeded.seed = seed
    constant = constant.intersection(Set.of(assign(reseeded)))
  }

  expect constant == expected
}

test "no review can be foretold unless every best assignment has it" {
  var rng = random.new(1), checked = 0
  for _ in 0..400 {
    (size, reviews_each) = (rng.between(3, 6), rng.between(1, 2))
    round = samples.random_round(edit rng, size, reviews_each)
    _ = assign(round) catch Shortage(_) { continue }
    check(round)
    checked += 1
  }

  expect checked > 150
}

test "nor can one in any year of a gift exchange" {
  teams: List<List<Text>> = [["a", "b"], ["c", "d"], ["e", "f"]]
  var round = Round { members: teams.join([]), reviews_each: 1, teams: teams[..each(0..=3)] }
  for year in 0..12 {
    round.seed = year
    check(round)
    round.earlier += assign(round)
  }
}
