// The rounds, progress and helpers that several tests start from.

import peer_review { Helpers, Progress, Review, Round, StandIn, Volunteer }
import random { Rng }
import ./rescue_model { Case }

// The members are m0, m1 and so on.
pub fn class_of(size: Size, reviews_each: Size) -> Round {
  Round { members: List.filled_by(size, number => "m{number}"), reviews_each }
}

pub fn in_teams(class: Round, team_size: Size) -> Round {
  Round { ..class, teams: class.members.chunks(team_size).map(team => copy team) }
}

// It has enough conflicts that some have no assignment, and many have few.
pub fn random_round(edit rng: Rng, size: Size, reviews_each: Size) -> Round {
  var round = Round { ..class_of(size, reviews_each), seed: rng.below(1000) }
  members = round.members
  for _ in 0..rng.below(4) {
    round.teams.push(rng.sample(members, rng.below(size / 2 + 2)))
  }

  density = rng.float() * rng.float()
  for at, one in members {
    for other in members[..at] {
      if rng.chance(density) { round.forbidden.push((one, other)) }
    }
  }

  for _ in 0..rng.below(1 + size * size * rng.below(5)) {
    round.earlier.push(Review {
      reviewer: members[rng.below(size)],
      author: members[rng.below(size)],
    })
  }

  round
}

// A random round with helpers, and no progress yet.
pub fn random_case(edit rng: Rng, size: Size, reviews_each: Size) -> Case {
  round = random_round(edit rng, size, reviews_each)
  Case { helpers: random_helpers(edit rng, round), progress: Progress {}, round }
}

// Puts at least half of the members in one more team, so that reviewers are often scarce.
pub fn add_large_team(edit rng: Rng, edit round: Round) {
  size = round.members.size
  round.teams.push(rng.sample(round.members, rng.between(size / 2, size)))
}

// A few members drop out, after anything from none to all of the reviews are finished.
pub fn random_progress(edit rng: Rng, round: Round, assigned: [Review]) -> Progress {
  Progress {
    assigned,
    finished: rng.sample(assigned, rng.below(assigned.size + 1)),
    dropouts: rng.sample(round.members, rng.between(1, 1 + round.members.size / 4)),
  }
}

// Progress that no assignment led to. Anything in it may be listed twice or be over the limits, and
// what's assigned may have conflicts. With mistakes, it now and then names a stranger, or has a
// finished review with a conflict.
pub fn untidy_progress(
  edit rng: Rng,
  round: Round,
  helpers: Helpers = Helpers {},
  has_mistakes: Bool = false,
) -> Progress {
  var case = Case { round, progress: Progress {}, helpers }
  if has_mistakes and rng.chance(0.1) { case.round.members.push("stranger") }
  pairs = case.pairs()
  allowed = pairs.filter(review => case.allows(review))
  most = round.members.size * round.reviews_each
  Progress {
    assigned: draw(edit rng, pairs, 2 * most),
    finished: draw(edit rng, if has_mistakes and rng.chance(0.1) { pairs } else { allowed }, most),
    dropouts: draw(edit rng, case.everyone(), case.round.members.size / 2),
  }
}

// A few volunteers and stand-ins or none, some of whom offer nothing.
fn random_helpers(edit rng: Rng, round: Round) -> Helpers {
  size = round.members.size
  var helpers = Helpers {}
  for name in rng.sample(round.members, rng.below(size / 2 + 1)) {
    helpers.volunteers.push(Volunteer { name, additional: rng.below(4) })
  }

  for number in 0..rng.below(3) {
    may_not_review = draw(edit rng, round.members, size)
    helpers.stand_ins.push(StandIn {
      name: "s{number}",
      limit: rng.below(size + 2),
      may_not_review,
    })
  }

  helpers
}

// Up to `most` of the items, each of which may be drawn again.
pub fn draw<T: Owned + Copy>(edit rng: Rng, items: [T], most: Size) -> List<T> {
  if items.is_empty() { return [] }
  List.filled_by(rng.below(most + 1), _ => items[rng.below(items.size)])
}
