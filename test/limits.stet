// Checks that no shape of teams makes a large round take far more time or memory than a plain one.

import peer_review {
  Count, Helpers, Progress, Review, Round, Shortage, StandIn, assign, repair, rescue,
}
import random { Rng }
import tasks { Limits }

const course_size = 30_000

// A plain round takes less than a third of this memory. The time is measured against one, so that
// it suits the machine.
fn measure_limits() -> Limits {
  start = Clock.monotonic()
  _ = assign(course())
  Limits { cpu: :total((Clock.monotonic() - start) * 30), memory: 10_000 * course_size }
}

// The reviews that are counted, or none if there's a shortage.
fn run(limits: Limits, title: Str, round: Round, progress: Progress) -> List<Review>? {
  Console.print(title)
  tasks.isolated(limits: limits, () => counted(round, progress))
}

fn counted(round: Round, progress: Progress) -> List<Review>? {
  repair(round, progress).counted catch Shortage(_) { none }
}

fn course() -> Round {
  Round { members: List.filled_by(course_size, number => "member {number}"), reviews_each: 3 }
}

// Puts each member in one of this many new teams.
fn divide(edit rng: Rng, edit round: Round, count: Size) {
  var teams = List.filled(count, List<Text>())
  for name in round.members { teams[rng.below(count)].push(name) }
  round.teams += teams
}

// A latecomer joins the first team, whose members are the only ones with reviews left to give.
fn run_latecomer(limits: Limits, take round: Round, assigned: [Review]) {
  late = Set.of(round.teams[0])
  finished = assigned.filter(review => not late.has(review.reviewer))
  round.members.push("latecomer")
  round.teams[0].push("latecomer")
  if run(limits, "  a latecomer", round, Progress { assigned, finished }) is not none {
    panic("nobody was left to review the latecomer")
  }

  Console.print("  the latecomer's rescue")
  helpers = Helpers { stand_ins: [StandIn { name: "stand-in", limit: 2 }] }
  short = tasks.isolated(
    limits: limits,
    () => rescue(round, Progress { assigned, finished }, helpers).short,
  )
  if short != [Count { name: "latecomer", reviews: 2 }] {
    panic("only the stand-in was left to review the latecomer, and just once")
  }
}

// Assigns the round, and repairs it once where that can be done and once where it can't.
fn run_course(limits: Limits, edit rng: Rng, title: Str, round: Round) {
  assigned = run(limits, title, round, Progress {}) else panic("everyone has partners to spare")
  finished = rng.sample(assigned, assigned.size / 2)
  dropouts = rng.sample(round.members, 100)
  if run(limits, "  dropouts", round, Progress { assigned, finished, dropouts }) is none {
    panic("everyone still has partners to spare")
  }

  run_latecomer(limits, round, assigned)
}

// Divides the members in several unrelated ways, as offices, departments and cohorts do.
fn run_divided(limits: Limits, edit rng: Rng, team_counts: [Size]) {
  var round = course()
  for count in team_counts { divide(edit rng, edit round, count) }
  run_course(limits, edit rng, "divided into {team_counts} teams", round)
}

// Adds mentors to a course of small teams. Each is in anything from a few to most of the teams.
fn run_mentored(limits: Limits, edit rng: Rng) {
  var round = course()
  (team_size, mentors) = (rng.between(2, 5), rng.between(2, 60))
  round.teams = round.members.chunks(team_size).map(team => copy team)
  for number in 0..mentors {
    (name, share) = ("mentor {number}", 0.9 * rng.float())
    for edit team in round.teams {
      if rng.chance(share) { team.push(name) }
    }

    round.members.push(name)
  }

  run_course(limits, edit rng, "{mentors} mentors for teams of {team_size}", round)
}

// The teachers are listed in every team, which leaves them nobody to review.
fn run_teachers(limits: Limits) {
  teachers = List.filled_by(10, number => "teacher {number}")
  var round = course()
  round.teams = round.members.chunks(2).map(team => team + teachers)
  round.members += teachers
  if run(limits, "teachers in every team", round, Progress {}) is not none {
    panic("the teachers had nobody to review")
  }
}

fn main() {
  limits = measure_limits()
  var rng = random.new(1)
  for _ in 0..8 {
    run_divided(
      limits,
      edit rng,
      List.filled_by(rng.between(1, 5), _ => Size(3.pow(rng.between(1, 6)))),
    )
  }

  run_divided(limits, edit rng, [30, 30, 30])
  for _ in 0..4 { run_mentored(limits, edit rng) }
  run_teachers(limits)
}
