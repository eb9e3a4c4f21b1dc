// Random rounds, with enough conflicts that some have no assignment and many have few.

import peer_review { Helpers, Progress, Review, Round, StandIn, Volunteer }
import random { Rng }
import ./model

pub fn random_round(edit rng: Rng, size: Size, reviews_each: Size) -> Round {
  members = List.filled_by(size, number => "m{number}")
  var round = Round { members, reviews_each, seed: rng.below(1000) }
  for _ in 0..rng.below(4) {
    round.teams.push(rng.sample(members, rng.below(size / 2 + 2)))
  }

  density = rng.float() * rng.float()
  for at, one in members {
    for other in members[..at] {
      if rng.chance(density) { round.forbidden.push((one, other)) }
    }
  }

  for _ in 0..rng.below(1 + size * size * rng.below(5)) {
    round.earlier.push(Review {
      reviewer: members[rng.below(size)],
      author: members[rng.below(size)],
    })
  }

  round
}

// A few members drop out, after anything from none to all of the reviews are finished.
pub fn random_progress(edit rng: Rng, round: Round, assigned: [Review]) -> Progress {
  Progress {
    assigned,
    finished: rng.sample(assigned, rng.below(assigned.size + 1)),
    dropouts: rng.sample(round.members, rng.between(1, 1 + round.members.size / 4)),
  }
}

// Progress that no assignment led to. Anything in it may be listed twice, have a conflict or be
// over the numbers, and now and then it names a stranger.
pub fn untidy_progress(edit rng: Rng, round: Round) -> Progress {
  names = if rng.chance(0.1) { round.members + ["stranger"] } else { copy round.members }
  pairs = names.flat_map(reviewer => names.map(author => Review { reviewer, author }))
  allowed = pairs.filter(review => model.may_review(round, review.reviewer, review.author))
  most = round.members.size * round.reviews_each
  Progress {
    assigned: draw(edit rng, pairs, 2 * most),
    finished: draw(edit rng, if rng.chance(0.1) { pairs } else { allowed }, most),
    dropouts: draw(edit rng, names, names.size / 2),
  }
}

// A few volunteers and stand-ins or none, some of whom offer nothing.
pub fn random_helpers(edit rng: Rng, round: Round) -> Helpers {
  size = round.members.size
  var helpers = Helpers {}
  for name in rng.sample(round.members, rng.below(size / 2 + 1)) {
    helpers.volunteers.push(Volunteer { name, additional: rng.below(4) })
  }

  for number in 0..rng.below(3) {
    may_not_review = draw(edit rng, round.members, size)
    helpers.stand_ins.push(StandIn {
      name: "s{number}",
      limit: rng.below(size + 2),
      may_not_review,
    })
  }

  helpers
}

// Up to `most` of the items, each of which may be drawn again.
pub fn draw<T: Owned + Copy>(edit rng: Rng, items: [T], most: Size) -> List<T> {
  if items.is_empty() { return [] }
  List.filled_by(rng.below(most + 1), _ => items[rng.below(items.size)])
}
