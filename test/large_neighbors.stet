// Checks that finished work doesn't slow the repair of a round in which nearly every pair is
// forbidden.

import peer_review { Progress, Round, Shortage, assign, repair, rescue }
import random { Rng }
import tasks
import ./support/timing { at_most, time_of, timed_within }

// Forbids every pair of members who aren't near each other, by their numbers.
fn neighbors(size: Size, are_near: fn(Int, Int) -> Bool) -> Round {
  var round = Round { members: List.filled_by(size, number => "m{number}"), reviews_each: 3 }
  for one in 0..size {
    for other in one + 1..size {
      if not are_near(one, other) {
        round.forbidden.push((round.members[one], round.members[other]))
      }
    }
  }

  round
}

fn gives_three_each(round: Round, progress: Progress) -> Bool {
  counted = repair(round, progress).counted
  var given = Map<Text, Int>(), received = Map<Text, Int>()
  for review in counted {
    given.increment(review.reviewer)
    received.increment(review.author)
  }

  round.members.all(name => {
    progress.dropouts.has(name) or (given.get(name) == 3 and received.get(name) == 3)
  })
}

fn run_line() {
  var round = neighbors(4000, (one, other) => other - one <= 10), rng = random.new(1)
  var progress = Progress { assigned: assign(round) }
  progress.dropouts = List.filled_by(200, at => round.members[20 * at + 9])
  limits = at_most(
    time_of("4,000 in a line, with nothing finished", () => gives_three_each(round, progress)) * 4
  )

  progress.finished = List.filled_by(4000, at => progress.assigned[3 * at])
  timed_within(limits, "with every third review finished", () => gives_three_each(round, progress))

  round.seed = 1
  progress.assigned = assign(round)
  progress.finished = rng.sample(progress.assigned, 4000)
  progress.dropouts = rng.sample(round.members, 200)
  timed_within(
    limits,
    "with another seed, and random progress",
    () => gives_three_each(round, progress),
  )
}

// The members are in any order, and may review those whose group is next to theirs, or is theirs.
// The groups make a line or a ring.
fn random_neighbors(edit rng: Rng) -> Round {
  (size, group_size, is_ring) = (2000, rng.between(4, 12), rng.chance(0.5))
  var groups = List.filled_by(size, number => number / group_size)
  rng.shuffle(edit groups)
  neighbors(size, (one, other) => {
    distance = (groups[one] - groups[other]).abs()
    distance <= 1 or (is_ring and distance == (size - 1) / group_size)
  })
}

// Anything that's done with a round should take about as long as it does to read its conflicts.
fn run_random(edit rng: Rng) {
  round = random_neighbors(edit rng)
  idle = Round { ..round, reviews_each: 0 }
  limits = at_most(time_of("2,000 in groups, with no reviews", () => assign(idle).is_empty()) * 10)
  assigned = tasks.isolated(limits: limits, () => assign(round))
  finished = rng.sample(assigned, rng.below(assigned.size / 2))
  progress = Progress { assigned, finished, dropouts: rng.sample(round.members, rng.below(200)) }
  timed_within(limits, "  a repair", () => {
    gives_three_each(round, progress) catch Shortage(_) { true }
  })

  timed_within(limits, "  a rescue", () => rescue(round, progress).reviews.size >= finished.size)
}

fn main() {
  var rng = random.new(2)
  for _ in 0..6 { run_random(edit rng) }
  run_line()
}
