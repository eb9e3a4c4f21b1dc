// Checks that a rescue in which authors are short by hundreds is about as quick as one in which
// they aren't.

import peer_review { Count, Progress, Round, rescue }
import tasks
import ./large { at_most, round_of, time_of, timed }

// Everyone is asked to review everyone, but the first few are a team.
fn with_team(team_size: Size) -> Round {
  var round = round_of(1000, 999, team_size)
  round.teams.truncate(1)
  round
}

fn main() {
  plain = time_of("999 reviews each, with a team of five", () => {
    rescue(with_team(5), Progress {}).reviews.size == 998_980
  })

  round = with_team(500)
  lacking = round.teams[0].map(name => Count { name, reviews: 499 })
  tasks.isolated(limits: at_most(plain * 5), () => {
    timed("with a team of 500", () => {
      rescued = rescue(round, Progress {})
      rescued.reviews.size == 749_500 and rescued.short == lacking and rescued.excused == lacking
    })
  })
}
