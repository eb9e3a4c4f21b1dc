// Compares the package with a search of every possible assignment, on rounds of a few members.

import peer_review { InputError, Progress, Review, Round, Shortage, assign, repair }
import random
import ./model
import ./samples
import ./shortages

// Returns whether there's an assignment.
fn check(round: Round, untidy: Progress) -> Bool {
  progress = model.tidied(untidy)
  choices = model.assignments(round, progress)
  reviews = (if progress == Progress {} {
    assign(round)
  } else {
    repair(round, untidy).counted
  }) catch Shortage(shortage) {
    expect choices.is_empty()
    shortages.check(round, progress, shortage)
    return false
  }

  expect choices.any(choice => Set.of(choice) == Set.of(reviews) and choice.size == reviews.size)
  harms = choices.map(choice => model.harm(round, progress, choice))
  expect model.harm(round, progress, reviews) == harms.min()
  ties = choices.filter(choice => model.harm(round, progress, choice) == harms.min())
  expect model.added(progress, reviews).size
    == ties.map(choice => model.added(progress, choice).size).min()
  true
}

test "every way to forbid pairs among five members" {
  members: List<Text> = ["a", "b", "c", "d", "e"]
  var pairs = List<(Text, Text)>()
  for at, one in members {
    for other in members[..at] { pairs.push((one, other)) }
  }

  reviews_each = each(1..=3)
  for bits in 0..1 << pairs.size {
    var round = Round { members, reviews_each, seed: bits }
    for at, pair in pairs {
      if (bits >> at) % 2 == 1 { round.forbidden.push(pair) }
    }

    _ = check(round, Progress {})
  }
}

test "random rounds of up to six members" {
  var rng = random.new(1), assigned = 0
  for _ in 0..400 {
    (size, reviews_each) = (rng.between(1, 6), rng.between(1, 2))
    assigned += Int(check(samples.random_round(edit rng, size, reviews_each), Progress {}))
  }

  expect 100 < assigned < 300
}

test "every way that a round of four can stand when members drop out" {
  round = Round { members: ["a", "b", "c", "d"], reviews_each: each(1..=3), seed: each(0..2) }
  dropouts = copy round.members[..each(0..=3)]
  assigned = assign(round)
  for bits in 0..1 << assigned.size {
    var finished = List<Review>()
    for at, review in assigned {
      if (bits >> at) % 2 == 1 { finished.push(review) }
    }

    _ = check(round, Progress { assigned, finished, dropouts })
  }
}

test "random repairs of up to seven members" {
  var rng = random.new(2), repaired = 0, refused = 0
  for _ in 0..1000 {
    (size, reviews_each) = (rng.between(3, 7), rng.between(1, 2))
    round = samples.random_round(edit rng, size, reviews_each)
    assigned = assign(round) catch Shortage(_) { continue }
    if check(round, samples.random_progress(edit rng, round, assigned)) {
      repaired += 1
    } else {
      refused += 1
    }
  }

  expect repaired > 100 and refused > 100
}

test "every set of reviews that four members could have finished" {
  round = Round { members: ["a", "b", "c", "d"], reviews_each: each(0..=2) }
  (assigned, dropouts) = (assign(round), copy round.members[..each(0..=1)])
  pairs = model.options(round, Progress {})
  for bits in 0..1 << pairs.size {
    var finished = List<Review>()
    for at, review in pairs {
      if (bits >> at) % 2 == 1 { finished.push(review) }
    }

    _ = check(round, Progress { assigned, finished, dropouts })
  }
}

test "untidy progress is repaired, or refused for a mistake that it really has" {
  var rng = random.new(3), repaired = 0, short = 0, mistaken = 0
  for _ in 0..1500 {
    (size, reviews_each) = (rng.between(2, 6), rng.between(1, 2))
    round = samples.random_round(edit rng, size, reviews_each)
    progress = samples.untidy_progress(edit rng, round, has_mistakes: true)
    mistakes = model.mistakes(round, model.tidied(progress))
    if not mistakes.is_empty() {
      expect refusal(round, progress) is some(mistake) and mistakes.has(mistake)
      mistaken += 1
    } else if check(round, progress) {
      repaired += 1
    } else {
      short += 1
    }
  }

  expect repaired > 200 and short > 200 and mistaken > 200
}

fn refusal(round: Round, progress: Progress) -> InputError? {
  _ = repair(round, progress) catch InputError(mistake) { return mistake }
  none
}
