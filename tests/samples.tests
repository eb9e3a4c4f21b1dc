// Random rounds, with enough conflicts that some have no assignment and many have few.

import peer_review { Progress, Review, Round }
import random { Rng }

pub fn random_round(edit rng: Rng, size: Size, reviews_each: Size) -> Round {
  members = List.filled_by(size, number => "m{number}")
  var round = Round { members, reviews_each, seed: rng.below(1000) }
  for _ in 0..rng.below(4) {
    round.teams.push(rng.sample(members, rng.below(size / 2 + 2)))
  }

  density = rng.float() * rng.float()
  for at, one in members {
    for other in members[..at] {
      if rng.chance(density) { round.forbidden.push((one, other)) }
    }
  }

  for _ in 0..rng.below(1 + size * size * rng.below(5)) {
    round.earlier.push(Review {
      reviewer: members[rng.below(size)],
      author: members[rng.below(size)],
    })
  }

  round
}

// A few members drop out, after anything from none to all of the reviews are finished.
pub fn random_progress(edit rng: Rng, round: Round, assigned: [Review]) -> Progress {
  Progress {
    assigned,
    finished: rng.sample(assigned, rng.below(assigned.size + 1)),
    dropouts: rng.sample(round.members, rng.between(1, 1 + round.members.size / 4)),
  }
}
