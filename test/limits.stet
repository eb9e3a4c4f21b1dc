// Checks that no shape of teams makes a large round take far more time or memory than a plain one.

import peer_review {
  Count, Helpers, Progress, Review, Round, Shortage, StandIn, assign, repair, rescue,
}
import random { Rng }
import tasks { Limits }
import ./support/courses { round_of, without_teams }
import ./support/timing { at_most, time_of, timed_within }

// This is smaller than the other scripts' courses, since there are over fifty calls to make.
const member_count = 30_000

// The reviews that are counted, or none if there's a shortage.
fn counted(round: Round, progress: Progress) -> List<Review>? {
  repair(round, progress).counted catch Shortage(_) { none }
}

// Puts each member in one of this many new teams.
fn divide(edit rng: Rng, edit round: Round, count: Size) {
  var teams = List.filled(count, List<Text>())
  for name in round.members { teams[rng.below(count)].push(name) }
  round.teams += teams
}

// A latecomer joins the first team, whose members are the only ones with reviews left to give.
fn run_latecomer(limits: Limits, take round: Round, assigned: [Review]) {
  late = Set.of(round.teams[0])
  finished = assigned.filter(review => not late.has(review.reviewer))
  round.members.push("latecomer")
  round.teams[0].push("latecomer")
  progress = Progress { assigned, finished }
  timed_within(limits, "  a latecomer, whom nobody is left to review", () => {
    counted(round, progress) is none
  })

  helpers = Helpers { stand_ins: [StandIn { name: "stand-in", limit: 2 }] }
  timed_within(limits, "  a rescue, in which one stand-in reviews the latecomer", () => {
    rescue(round, progress, helpers).short == [Count { name: "latecomer", reviews: 2 }]
  })
}

// Assigns the round, and repairs it once where that can be done and once where it can't.
fn run_course(limits: Limits, edit rng: Rng, title: Str, round: Round) {
  Console.print(title)
  assigned = tasks.isolated(limits: limits, () => counted(round, Progress {}))
    else panic("everyone has partners to spare")
  finished = rng.sample(assigned, assigned.size / 2)
  progress = Progress { assigned, finished, dropouts: rng.sample(round.members, 100) }
  timed_within(limits, "  dropouts", () => counted(round, progress) is not none)
  run_latecomer(limits, round, assigned)
}

// Divides the members in several unrelated ways, as offices, departments and cohorts do.
fn run_divided(limits: Limits, edit rng: Rng, team_counts: [Size]) {
  var round = without_teams(member_count, 3)
  for count in team_counts { divide(edit rng, edit round, count) }
  run_course(limits, edit rng, "divided into {team_counts} teams", round)
}

// Adds mentors to a course of small teams. Each is in anything from a few to most of the teams.
fn run_mentored(limits: Limits, edit rng: Rng) {
  (team_size, mentors) = (rng.between(2, 5), rng.between(2, 60))
  var round = round_of(member_count, 3, team_size)
  for number in 0..mentors {
    (name, share) = ("mentor {number}", 0.9 * rng.float())
    for edit team in round.teams {
      if rng.chance(share) { team.push(name) }
    }

    round.members.push(name)
  }

  run_course(limits, edit rng, "{mentors} mentors for teams of {team_size}", round)
}

// The teachers are listed in every team, which leaves them nobody to review.
fn run_teachers(limits: Limits) {
  teachers = List.filled_by(10, number => "teacher {number}")
  var round = round_of(member_count, 3, 2)
  for edit team in round.teams { team += teachers }
  round.members += teachers
  timed_within(limits, "teachers in every team", () => counted(round, Progress {}) is none)
}

fn main() {
  plain =
    time_of("a plain round", () => assign(without_teams(member_count, 3)).size == 3 * member_count)

  // A plain round takes less than a third of this memory.
  limits = Limits { ..at_most(plain * 30), memory: 10_000 * member_count }
  var rng = random.new(1)
  for _ in 0..8 {
    run_divided(
      limits,
      edit rng,
      List.filled_by(rng.between(1, 5), _ => Size(3.pow(rng.between(1, 6)))),
    )
  }

  run_divided(limits, edit rng, [30, 30, 30])
  for _ in 0..4 { run_mentored(limits, edit rng) }
  run_teachers(limits)
}
