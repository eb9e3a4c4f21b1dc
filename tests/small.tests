// Compares the package with a search of every possible assignment, on rounds of a few members.

import peer_review { Round, Shortage, assign }
import random
import ./model
import ./samples

// Returns whether the round has an assignment.
fn check_assign(round: Round) -> Bool {
  choices = model.even_choices(model.allowed_reviews(round), round.members, round.reviews_each)
  reviews = assign(round) catch Shortage(shortage) {
    expect choices.is_empty()
    expect shortage.needed == shortage.members.size * round.reviews_each
    expect shortage.available < shortage.needed
    expect shortage.available == round.members.sum(author => {
      partners = shortage.members.count(reviewer => model.may_review(round, reviewer, author))
      min(partners, round.reviews_each)
    })

    return false
  }

  expect choices.has(reviews)
  expect model.repeats(round, reviews) == choices.map(choice => model.repeats(round, choice)).min()
  true
}

test "every way to forbid pairs among five members" {
  members: List<Text> = ["a", "b", "c", "d", "e"]
  var pairs = List<(Text, Text)>()
  for at, one in members {
    for other in members[..at] { pairs.push((one, other)) }
  }

  reviews_each = each(1..=3)
  for bits in 0..1 << pairs.size {
    var round = Round { members, reviews_each, seed: bits }
    for at, pair in pairs {
      if (bits >> at) % 2 == 1 { round.forbidden.push(pair) }
    }

    _ = check_assign(round)
  }
}

test "random rounds of up to six members" {
  var rng = random.new(1), assigned = 0
  for _ in 0..400 {
    (size, reviews_each) = (rng.between(1, 6), rng.between(1, 2))
    assigned += Int(check_assign(samples.random_round(edit rng, size, reviews_each)))
  }

  expect 100 < assigned < 300
}
