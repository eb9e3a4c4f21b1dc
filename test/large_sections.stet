// Checks that a large rescue is quick when its stand-ins cover overlapping sections.

import peer_review { Count, Helpers, Progress, StandIn, Volunteer, assign, rescue }
import random
import tasks
import ./large { at_most, course_size, round_of, time_of, timed }

// There's a stand-in for each section, who covers it and the next few, as far as there are any.
pub fn covering(members: [Text], sections: Size, width: Size, limit: Size) -> Helpers {
  section_size = members.size / sections
  Helpers {
    stand_ins: List.filled_by(sections, first => {
      end = min(first + width, sections)
      may_not_review = members[..first * section_size] + members[end * section_size..]
      StandIn { name: "stand-in {first}", limit, may_not_review }
    }),
  }
}

// Only stand-ins can review. The first two sections have too few, and the last two stand-ins run
// out of authors.
fn run_one_team(limits: tasks.Limits) {
  round = round_of(course_size, 3, course_size)
  helpers = covering(round.members, 50, 5, course_size)
  short = List.filled_by(4000, at => Count { name: round.members[at], reviews: 2 - at / 2000 })
  tasks.isolated(limits: limits, () => {
    timed("one team of everyone, in sections", () => {
      rescued = rescue(round, Progress {}, helpers)
      rescued.short == short
        and rescued.help.map(count => count.reviews) == List.filled(48, 6000) + [4000, 2000]
    })
  })
}

fn main() {
  var round = round_of(course_size, 10, 5), rng = random.new(1)
  (assigned, dropouts) = (assign(round), rng.sample(round.members, course_size / 10))
  gone = Set.of(dropouts)
  finished = assigned.filter(review => not gone.has(review.reviewer))
  progress = Progress { assigned, finished, dropouts }
  ordinary =
    time_of("a late rescue with no helpers", () => rescue(round, progress).added.is_empty())

  var helpers = covering(round.members, 50, 5, course_size)
  helpers.volunteers =
    rng.sample(round.members, 1000).map(name => Volunteer { name, additional: 2 })
  tasks.isolated(limits: at_most(ordinary * 4), () => {
    timed(
      "the same, with stand-ins in sections",
      () => rescue(round, progress, helpers).short.is_empty(),
    )
  })

  run_one_team(at_most(ordinary * 4))
}
