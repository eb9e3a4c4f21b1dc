// Checks that finished work doesn't slow the repair of a round in which nearly every pair is
// forbidden.

import peer_review { Progress, Round, assign, repair }
import random
import tasks
import ./large { at_most, time_of, timed }

// Forbids every pair of members who aren't near each other, by their numbers.
fn neighbors(size: Size, are_near: fn(Int, Int) -> Bool) -> Round {
  var round = Round { members: List.filled_by(size, number => "m{number}"), reviews_each: 3 }
  for one in 0..size {
    for other in one + 1..size {
      if not are_near(one, other) {
        round.forbidden.push((round.members[one], round.members[other]))
      }
    }
  }

  round
}

fn gives_three_each(round: Round, progress: Progress) -> Bool {
  counted = repair(round, progress).counted
  var given = Map<Text, Int>(), received = Map<Text, Int>()
  for review in counted {
    given.increment(review.reviewer)
    received.increment(review.author)
  }

  round.members.all(name => {
    progress.dropouts.has(name) or (given.get(name) == 3 and received.get(name) == 3)
  })
}

fn run_line() {
  var round = neighbors(4000, (one, other) => other - one <= 10), rng = random.new(1)
  var progress = Progress { assigned: assign(round) }
  progress.dropouts = List.filled_by(200, at => round.members[20 * at + 9])
  limits = at_most(
    time_of("4,000 in a line, with nothing finished", () => gives_three_each(round, progress)) * 4
  )

  progress.finished = List.filled_by(4000, at => progress.assigned[3 * at])
  tasks.isolated(limits: limits, () => {
    timed("with every third review finished", () => gives_three_each(round, progress))
  })

  round.seed = 1
  progress.assigned = assign(round)
  progress.finished = rng.sample(progress.assigned, 4000)
  progress.dropouts = rng.sample(round.members, 200)
  tasks.isolated(limits: limits, () => {
    timed("with another seed, and random progress", () => gives_three_each(round, progress))
  })
}

fn main() { run_line() }
