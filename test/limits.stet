// Checks that no shape of teams makes a large round take far more memory than a plain one does.

import peer_review { Progress, Review, Round, Shortage, assign, repair }
import random { Rng }
import tasks

const course_size = 30_000

// A plain round takes less than a third of this.
const limits = tasks.Limits { memory: 10_000 * course_size }

// The reviews that are counted, or none if there's a shortage.
fn run(title: Str, round: Round, progress: Progress) -> List<Review>? {
  Console.print(title)
  tasks.isolated(limits: limits, () => counted(round, progress))
}

fn counted(round: Round, progress: Progress) -> List<Review>? {
  repair(round, progress).counted catch Shortage(_) { none }
}

fn course() -> Round {
  Round { members: List.filled_by(course_size, number => "member {number}"), reviews_each: 3 }
}

// Puts each member in one of this many new teams.
fn divide(edit rng: Rng, edit round: Round, count: Size) {
  var teams = List.filled(count, List<Text>())
  for name in round.members { teams[rng.below(count)].push(name) }
  round.teams += teams
}

// A latecomer joins the first team, whose members are the only ones with reviews left to give.
fn run_latecomer(take round: Round, assigned: [Review]) {
  late = Set.of(round.teams[0])
  finished = assigned.filter(review => not late.has(review.reviewer))
  round.members.push("latecomer")
  round.teams[0].push("latecomer")
  if run("  a latecomer", round, Progress { assigned, finished }) is not none {
    panic("nobody was left to review the latecomer")
  }
}

fn main() {
  var rng = random.new(1), round = course()
  for _ in 0..3 { divide(edit rng, edit round, 30) }
  assigned = run("30 offices, 30 departments and 30 cohorts", round, Progress {})
  run_latecomer(round, assigned else panic("everyone has partners to spare"))
}
