// Checks that a large rescue is quick when its stand-ins cover overlapping sections.

import peer_review { Count, Helpers, Progress, Round, StandIn, Volunteer, rescue }
import random { Rng }
import tasks { Limits }
import ./support/courses { course_size, late_progress, round_of }
import ./support/timing { at_most, time_of, timed_within }

// There's a stand-in for each section, who covers it and the next few, as far as there are any.
fn covering(members: [Text], sections: Size, width: Size, limit: Size) -> Helpers {
  section_size = members.size / sections
  Helpers {
    stand_ins: List.filled_by(sections, first => {
      end = min(first + width, sections)
      may_not_review = members[..first * section_size] + members[end * section_size..]
      StandIn { name: "stand-in {first}", limit, may_not_review }
    }),
  }
}

// Only stand-ins can review. The first two sections have too few, and the last two stand-ins run
// out of authors.
fn run_one_team(limits: Limits) {
  round = round_of(course_size, 3, course_size)
  helpers = covering(round.members, 50, 5, course_size)
  short = List.filled_by(4000, at => Count { name: round.members[at], reviews: 2 - at / 2000 })
  timed_within(limits, "one team of everyone, in sections", () => {
    rescued = rescue(round, Progress {}, helpers)
    rescued.short == short
      and rescued.help.map(count => count.reviews) == List.filled(48, 6000) + [4000, 2000]
  })
}

// A course of up to 20,000, with any overlap of sections and any amount of help.
fn run_random(limits: Limits, edit rng: Rng) {
  (sections, is_one_team) = (rng.between(20, 80), rng.chance(0.5))
  (width, reviews_each) = (rng.between(3, sections / 3), rng.between(1, 3))
  round = round_of(250 * sections, reviews_each, if is_one_team { 250 * sections } else { 5 })
  progress = if is_one_team { Progress {} } else { late_progress(edit rng, round) }
  limit = if rng.chance(0.8) { course_size } else { rng.between(10, 500) }
  var helpers = covering(round.members, sections, width, limit)
  rng.shuffle(edit helpers.stand_ins)
  title = "{sections} stand-ins who cover {width} sections each, one team: {is_one_team}"
  timed_within(limits, title, () => not rescue(round, progress, helpers).help.is_empty())
}

fn main() {
  var rng = random.new(1)
  round = round_of(course_size, 10, 5)
  progress = late_progress(edit rng, round)
  ordinary =
    time_of("a late rescue with no helpers", () => rescue(round, progress).added.is_empty())
  for _ in 0..12 { run_random(at_most(ordinary), edit rng) }

  var helpers = covering(round.members, 50, 5, course_size)
  helpers.volunteers =
    rng.sample(round.members, 1000).map(name => Volunteer { name, additional: 2 })
  timed_within(
    at_most(ordinary * 5),
    "the same, with stand-ins in sections",
    () => rescue(round, progress, helpers).short.is_empty(),
  )

  run_one_team(at_most(ordinary * 5))
}
