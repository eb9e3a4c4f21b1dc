// The rounds that the scripts start from.

import peer_review { Progress, Round, assign }
import random { Rng }

pub const course_size = 100_000

pub fn without_teams(size: Size, reviews_each: Size) -> Round {
  Round { members: List.filled_by(size, number => "member {number}"), reviews_each }
}

pub fn round_of(size: Size, reviews_each: Size, team_size: Size) -> Round {
  var round = without_teams(size, reviews_each)
  round.teams = round.members.chunks(team_size).map(team => copy team)
  round
}

// A tenth of the members drop out having finished nothing, and the rest finish all of theirs.
pub fn late_progress(edit rng: Rng, round: Round) -> Progress {
  (assigned, dropouts) = (assign(round), rng.sample(round.members, round.members.size / 10))
  gone = Set.of(dropouts)
  Progress {
    finished: assigned.filter(review => not gone.has(review.reviewer)),
    assigned,
    dropouts,
  }
}
