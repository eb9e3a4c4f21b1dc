// Checks that a rescue in which authors are short by hundreds is about as quick as one in which
// they aren't.

import peer_review { Count, Progress, Review, Round, rescue }
import random { Rng }
import tasks { Limits }
import ./support/courses { round_of }
import ./support/timing { at_most, time_of, timed_within }

// Everyone is asked to review everyone, but the first few are a team.
fn with_team(team_size: Size) -> Round {
  var round = round_of(1000, 999, team_size)
  round.teams.truncate(1)
  round
}

// Reviewers are scarce, because of a large team, or because the first members have many conflicts
// and the last have few, so that each author is short by a different number. Some work is finished.
fn run_random(limits: Limits, edit rng: Rng) {
  size = rng.between(400, 700)
  reviews_each = if rng.chance(0.2) { Size.largest() } else { rng.between(size / 2, size) }
  (team_size, reach) = (rng.below(size * 3 / 4), rng.between(size / 2, size))
  var round = round_of(size, reviews_each, size), progress = Progress {}
  round.teams = [rng.sample(round.members, team_size)]
  team = Set.of(round.teams[0])
  for at, one in round.members {
    for other in round.members[..min(at, max(reach - at, 0))] { round.forbidden.push((one, other)) }
    if at >= reach and not team.has(one) {
      authors = rng.sample(round.members[..at], rng.below(at))
      progress.finished += authors.map(author => Review { reviewer: one, author })
    }
  }

  title = "{size} members with {reviews_each} reviews each, and a team of {team_size}"
  timed_within(limits, title, () => not rescue(round, progress).short.is_empty())
}

fn main() {
  plain = time_of("999 reviews each, with a team of five", () => {
    rescue(with_team(5), Progress {}).reviews.size == 998_980
  })

  var rng = random.new(1)
  for _ in 0..6 { run_random(at_most(plain * 8), edit rng) }

  round = with_team(500)
  lacking = round.teams[0].map(name => Count { name, reviews: 499 })
  timed_within(at_most(plain * 5), "with a team of 500", () => {
    rescued = rescue(round, Progress {})
    rescued.reviews.size == 749_500 and rescued.short == lacking and rescued.excused == lacking
  })
}
