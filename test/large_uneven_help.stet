// Runs a large rescue in which the help can't be even, so the search's guess at a level is wrong.

import peer_review { Helpers, Progress, StandIn, rescue }
import ./large { course_size, round_of, timed }

// Only stand-ins can review, and each may review a stretch of the members more than the one before.
// The stretches grow, so every stand-in ends up at a level of their own.
fn main() {
  round = round_of(course_size, 1, course_size)
  var helpers = Helpers {}
  for number in 1..=10 {
    may_not_review = round.members[number * number * 1000..]
    helpers.stand_ins.push(StandIn {
      name: "stand-in {number}",
      limit: course_size,
      may_not_review,
    })
  }

  timed("a rescue by stand-ins whose conflicts keep them far apart", () => {
    rescue(round, Progress {}, helpers).help.map(count => count.reviews)
      == List.filled_by(10, at => (2 * at + 1) * 1000)
  })
}
