// Runs rescues of a real size through the built package, and prints how long each took.

import peer_review { Count, Helpers, Progress, StandIn, Volunteer, assign, rescue }
import random { Rng }
import ./support/courses { course_size, late_progress, round_of }
import ./support/timing { timed }

// 1,000 volunteers for two more reviews each, and 50 stand-ins who have 1,000 conflicts each.
fn helpers_for(edit rng: Rng, members: [Text], limit: Size) -> Helpers {
  volunteers = rng.sample(members, 1000).map(name => Volunteer { name, additional: 2 })
  var helpers = Helpers { volunteers }
  for number in 0..50 {
    may_not_review = rng.sample(members, 1000)
    helpers.stand_ins.push(StandIn { name: "stand-in {number}", limit, may_not_review })
  }

  helpers
}

// Whether each volunteer gives their two, and the stand-ins are within one review of each other.
fn is_even(help: [Count]) -> Bool {
  amounts = help.map(count => count.reviews)
  amounts.size == 1050
    and amounts[..1000].all(amount => amount == 2)
    and amounts[1000..].all(one => amounts[1000..].all(other => one <= other + 1))
}

fn run_late_course() {
  var round = round_of(course_size, 3, 5), rng = random.new(3)
  round.earlier = assign(round)
  late = late_progress(edit rng, round)
  (dropouts, gone) = (late.dropouts, Set.of(late.dropouts))
  staying = round.members.filter(name => not gone.has(name))
  (few, plenty) =
    (helpers_for(edit rng, staying, 100), helpers_for(edit rng, staying, Size.largest()))
  lost = late.assigned.count(review => gone.has(review.reviewer) and not gone.has(review.author))
  timed("a rescue after the rest have finished, with too little help", () => {
    rescued = rescue(round, late, few)
    rescued.added.size == 7000 and rescued.short.sum(count => count.reviews) == lost - 7000
  })

  timed("the same, with stand-ins who have no limit", () => {
    rescued = rescue(round, late, plenty)
    rescued.short.is_empty()
      and rescued.help.sum(count => count.reviews) == lost
      and is_even(rescued.help)
  })

  halfway = Progress { ..late, finished: rng.sample(late.finished, late.finished.size / 2) }
  timed("a rescue halfway through, and again with its own answer", () => {
    rescued = rescue(round, halfway, few)
    again = rescue(round, Progress { ..halfway, assigned: rescued.reviews }, few)
    again.reviews == rescued.reviews and rescued.help.size == 1050
  })

  timed(
    "the same once, with stand-ins who have no limit",
    () => is_even(rescue(round, halfway, plenty).help),
  )

  timed("a rescue of one team of everyone", () => {
    rescue(round_of(course_size, 3, course_size), Progress { dropouts }, few).reviews.size == 5000
  })

  timed("the same, with stand-ins who give all the reviews", () => {
    rescued = rescue(round_of(course_size, 3, course_size), Progress { dropouts }, plenty)
    rescued.help.map(count => count.reviews) == List.filled(50, 5400)
  })
}

// Only stand-ins can review, and each may review a stretch of the members more than the one before.
// The stretches grow, so every stand-in ends up at a level of their own, and the search's guess at
// one level for all is wrong.
fn run_uneven_help() {
  round = round_of(course_size, 1, course_size)
  var helpers = Helpers {}
  for number in 1..=10 {
    may_not_review = round.members[number * number * 1000..]
    helpers.stand_ins.push(StandIn {
      name: "stand-in {number}",
      limit: course_size,
      may_not_review,
    })
  }

  timed("a rescue by stand-ins whose conflicts keep them far apart", () => {
    rescue(round, Progress {}, helpers).help.map(count => count.reviews)
      == List.filled_by(10, at => (2 * at + 1) * 1000)
  })
}

fn main() {
  run_late_course()
  run_uneven_help()
}
