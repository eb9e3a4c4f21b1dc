// Checks that no shape of teams makes a large round take far more memory than a plain one does.

import peer_review { Progress, Review, Round, Shortage, assign, repair }
import random { Rng }
import tasks

const course_size = 30_000

// A plain round takes less than a third of this.
const limits = tasks.Limits { memory: 10_000 * course_size }

// The reviews that are counted, or none if there's a shortage.
fn run(title: Str, round: Round, progress: Progress) -> List<Review>? {
  Console.print(title)
  tasks.isolated(limits: limits, () => counted(round, progress))
}

fn counted(round: Round, progress: Progress) -> List<Review>? {
  repair(round, progress).counted catch Shortage(_) { none }
}

fn course() -> Round {
  Round { members: List.filled_by(course_size, number => "member {number}"), reviews_each: 3 }
}

// Puts each member in one of this many new teams.
fn divide(edit rng: Rng, edit round: Round, count: Size) {
  var teams = List.filled(count, List<Text>())
  for name in round.members { teams[rng.below(count)].push(name) }
  round.teams += teams
}

// A latecomer joins the first team, whose members are the only ones with reviews left to give.
fn run_latecomer(take round: Round, assigned: [Review]) {
  late = Set.of(round.teams[0])
  finished = assigned.filter(review => not late.has(review.reviewer))
  round.members.push("latecomer")
  round.teams[0].push("latecomer")
  if run("  a latecomer", round, Progress { assigned, finished }) is not none {
    panic("nobody was left to review the latecomer")
  }
}

// Assigns the round, and repairs it once where that can be done and once where it can't.
fn run_course(edit rng: Rng, title: Str, round: Round) {
  assigned = run(title, round, Progress {}) else panic("everyone has partners to spare")
  finished = rng.sample(assigned, assigned.size / 2)
  dropouts = rng.sample(round.members, 100)
  if run("  dropouts", round, Progress { assigned, finished, dropouts }) is none {
    panic("everyone still has partners to spare")
  }

  run_latecomer(round, assigned)
}

// Divides the members in several unrelated ways, as offices, departments and cohorts do.
fn run_divided(edit rng: Rng, team_counts: [Size]) {
  var round = course()
  for count in team_counts { divide(edit rng, edit round, count) }
  run_course(edit rng, "divided into {team_counts} teams", round)
}

fn main() {
  var rng = random.new(1)
  for _ in 0..8 {
    run_divided(edit rng, List.filled_by(rng.between(1, 5), _ => Size(3.pow(rng.between(1, 6)))))
  }

  run_divided(edit rng, [30, 30, 30])
}
