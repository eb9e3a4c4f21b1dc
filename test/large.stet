// Runs rounds of a real size through the built package, in the shapes that make a search work
// hardest, and prints how long each took. Every answer is checked by the package itself.

import peer_review { Progress, Review, Round, Shortage, assign, repair }
import random
import ./support/courses { course_size, round_of }
import ./support/timing { timed }

fn repeats(round: Round, reviews: [Review]) -> Int {
  earlier = Set.of(round.earlier)
  reviews.count(review => earlier.has(review))
}

fn is_short_of(round: Round, size: Size) -> Bool {
  _ = assign(round) catch Shortage(shortage) { return shortage.members.size == size }
  false
}

fn run_course() {
  var round = round_of(course_size, 3, 5)
  for week in 1..=4 {
    timed("week {week} of a course in teams of five", () => {
      reviews = assign(round)
      is_fresh = repeats(round, reviews) == 0
      round.earlier += reviews
      is_fresh
    })
  }

  assigned = assign(round)
  var rng = random.new(1)
  var progress = Progress { finished: rng.sample(assigned, assigned.size / 2), assigned }
  for count in [1, course_size / 10] {
    progress.dropouts = rng.sample(round.members, count)
    timed(
      "a repair after {count} dropped out",
      () => repair(round, progress).added.size <= 3 * count,
    )
  }
}

// Nearly every pair has met, most of them several times, so there are many different prices.
fn run_crowded_history(size: Size) {
  var round = round_of(size, 3, 1), rng = random.new(2)
  for reviewer in round.members {
    for author in round.members {
      for _ in 0..rng.below(size).isqrt().isqrt() {
        round.earlier.push(Review { reviewer, author })
      }
    }
  }

  timed("{size} members who have nearly all met", () => assign(round).size == 3 * size)
}

// Each member may be paired only with their neighbors in a line, so chains are as long as can be.
fn run_line(size: Size) {
  var round = round_of(size, 1, 1)
  for at, one in round.members {
    for other in round.members[..max(at - 1, 0)] { round.forbidden.push((one, other)) }
  }

  timed("{size} members in a line", () => assign(round).size == size)
}

// Everyone is in one of two departments and in one of two offices, which leaves them a quarter of
// the members to review. If the quarters aren't equal, that's too few.
fn crossed_teams(size: Size) -> Round {
  var round = round_of(size, 3, size.ceil_div(2)), offices: List<List<Text>> = [[], []]
  for number, name in round.members { offices[number % 2].push(name) }
  round.teams += offices
  round
}

// Everyone has reviewed the first member, who still needs three reviews. That raises the price of
// every reviewer who could give one, so the check of the prices has whole teams to pass over.
fn run_forced_repeats(title: Str, take round: Round) {
  round.earlier = round.members.map(reviewer => Review { reviewer, author: round.members[0] })
  timed("three unavoidable repeats, {title}", () => repeats(round, assign(round)) == 3)
}

// A fifth of the members drop out, as many from each department and office. Only the reviews
// by or of them have to be canceled.
fn run_crossed_repair() {
  round = crossed_teams(course_size)
  assigned = assign(round)
  dropouts = round.members[..course_size / 10] + round.members.last_items(course_size / 10)
  timed("a repair across departments and offices", () => {
    gone = Set.of(dropouts)
    lost = assigned.filter(review => gone.has(review.reviewer) or gone.has(review.author))
    repair(round, Progress { assigned, dropouts }).canceled == lost
  })
}

// An even assignment contains one with fewer reviews each, so lowering the number once everyone has
// finished needs nothing new. Nor does handing in more reviews beside all that were assigned.
fn run_spare_reviews() {
  round = round_of(course_size, 3, 5)
  assigned = assign(round)
  timed("the number lowered after everyone has finished", () => {
    repaired = repair(Round { ..round, reviews_each: 2 }, Progress { assigned, finished: assigned })
    repaired.extra.size == course_size and repaired.added.is_empty()
  })

  strays =
    assign(Round { ..round, reviews_each: 1, earlier: assigned, seed: 1 })[..course_size / 10]
  timed("a tenth of the members finished one review too many", () => {
    repaired = repair(round, Progress { assigned, finished: assigned + strays })
    repaired.extra.size == strays.size and repaired.added.is_empty()
  })
}

fn main() {
  run_course()
  run_spare_reviews()
  half = course_size / 2
  timed("two equal teams", () => assign(round_of(course_size, 3, half)).size == 3 * course_size)
  timed("a team of just over half", () => is_short_of(round_of(course_size, 3, half + 1), half + 1))
  timed(
    "one team of everyone",
    () => is_short_of(round_of(course_size, 3, course_size), course_size),
  )
  timed("400 reviews each", () => assign(round_of(1000, 400, 500)).size == 400_000)
  timed("departments and offices", () => assign(crossed_teams(course_size)).size == 3 * course_size)
  timed(
    "the same, with one member too many",
    () => is_short_of(crossed_teams(course_size + 1), course_size / 4 + 1),
  )
  run_forced_repeats("in two equal teams", round_of(course_size, 3, half))
  run_forced_repeats("in departments and offices", crossed_teams(course_size))
  run_crossed_repair()
  run_crowded_history(500)
  run_line(1000)
}
