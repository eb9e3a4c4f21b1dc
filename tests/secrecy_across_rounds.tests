// Checks that a secret seed that's kept from round to round is as safe as a new one.

import peer_review { Review, Round, assign }
import random { Rng }
import ./samples { class_of, in_teams }

fn secret(edit rng: Rng) -> Int { rng.below(1 << 60) }

// Rounds with one seed, each of which has just the one before as its earlier reviews.
fn in_a_row(class: Round, seed: Int, count: Size) -> List<List<Review>> {
  var round = Round { ..class, seed }, rounds = List<List<Review>>()
  for _ in 0..count {
    round.earlier = assign(round)
    rounds.push(round.earlier)
  }

  rounds
}

fn in_common(reviews: [Review], others: [Review]) -> Int {
  known = Set.of(others)
  reviews.count(review => known.has(review))
}

fn returned(reviews: [Review]) -> List<Review> {
  reviews.map(review => Review { reviewer: review.author, author: review.reviewer })
}

fn authors_of(reviews: [Review], reviewer: Str) -> List<Text> {
  reviews.filter(review => review.reviewer == reviewer).map(review => review.author)
}

test "a second round in teams of three is like no other seed's" {
  set_time_limit(120s)
  class = in_teams(class_of(300, 3), 3)
  guess = in_a_row(class, 0, 2)[1]
  var rng = random.new(1), times = Map<Review, Int>(), guessed = 0, mutual = 0
  for _ in 0..1000 {
    rounds = in_a_row(class, secret(edit rng), 2)
    expect in_common(rounds[1], rounds[0]) == 0
    for review in rounds[1] { times.increment(review) }
    guessed += in_common(rounds[1], guess)
    mutual += in_common(rounds[1], returned(rounds[1]))
  }

  expect times.all((_, count) => count <= 100)
  expect guessed < 900_000 / 20 and mutual < 900_000 / 20
}

test "without teams, the first two members seldom get the same authors in a second round" {
  set_time_limit(120s)
  var rng = random.new(2), alike = 0
  for _ in 0..1000 {
    second = in_a_row(class_of(300, 3), secret(edit rng), 2)[1]
    alike += Int(authors_of(second, "m0") == authors_of(second, "m1"))
  }

  expect alike < 50
}

test "rounds that know only the one before don't take turns, or follow another seed's" {
  set_time_limit(120s)
  class = in_teams(class_of(300, 3), 3)
  guesses = in_a_row(class, 0, 5)
  var rng = random.new(3), guessed = [0; 5], again = [0; 5]
  for _ in 0..300 {
    rounds = in_a_row(class, secret(edit rng), 5)
    for at, reviews in rounds {
      guessed[at] += in_common(reviews, guesses[at])
      if at >= 2 { again[at] += in_common(reviews, rounds[at - 2]) }
    }
  }

  expect guessed.all(count => count < 270_000 / 20) and again.all(count => count < 270_000 / 20)
}

test "in a gift exchange, one member's second draw doesn't give away the next member's" {
  var rng = random.new(4), guessed = 0
  for _ in 0..1000 {
    years = in_a_row(class_of(20, 1), secret(edit rng), 2)
    recipient = authors_of(years[1], "m0")[0]
    guessed += Int(authors_of(years[1], "m1") == authors_of(years[0], recipient))
  }

  expect guessed < 150
}

// What a caller passes as the earlier reviews.
type Memory = all_rounds | last_round | nothing

// What else differs from week to week.
type Change = nothing | latecomer | new_teams | new_conflict | more_reviews | other_half

// In `other_half`, members review within their half of the class one week and across it the next,
// so that the last round's reviews have all become conflicts.
fn change_class(edit round: Round, change: Change, week: Int) {
  size = round.members.size
  match change {
    :nothing => {}
    :latecomer => round.members.push("late {week}")
    :new_teams => round = in_teams(round, 2 + week)
    :new_conflict => round.forbidden.push((round.members[week], round.members[size - 1]))
    :more_reviews => round.reviews_each = 1 + week
    :other_half => {
      (left, right) = (copy round.members[..size / 2], copy round.members[size / 2..])
      round.teams = if week % 2 == 0 { [left, right] } else { [] }
      round.forbidden = if week % 2 == 0 {
        []
      } else {
        left.flat_map(one => right.map(other => (one, other)))
      }
    }
  }
}

fn course(class: Round, seed: Int, memory: Memory, change: Change) -> List<List<Review>> {
  var round = Round { ..class, seed }, rounds = List<List<Review>>()
  for week in 0..4 {
    change_class(edit round, change, week)
    reviews = assign(round)
    match memory {
      :all_rounds => round.earlier += reviews
      :last_round => round.earlier = reviews
      :nothing => {}
    }

    rounds.push(reviews)
  }

  rounds
}

// Has each member review those whom their authors reviewed.
fn passed_on(reviews: [Review]) -> List<Review> {
  reviews.flat_map(review => {
    authors_of(reviews, review.author).map(author => Review { ..review, author })
  })
}

test "whatever changes between rounds, no guess from the earlier ones or another seed does well" {
  set_time_limit(120s)
  (memory, change) = (each(Memory.all), each(Change.all))

  // These would pass the very same round twice, which has to get the same answer.
  if memory is :nothing and change is :nothing | :other_half { return }

  var rng = random.new(each(1..=3))
  class = in_teams(class_of(2 * rng.between(100, 150), rng.between(1, 3)), rng.between(1, 5))
  rounds = course(class, secret(edit rng), memory, change)
  for week, guess in course(class, 0, memory, change) {
    past = rounds[..week].flat_map(known => [known, returned(known), passed_on(known)])
    for tried in past + [guess, returned(rounds[week])] {
      expect in_common(rounds[week], tried) < rounds[week].size / 5
    }
  }
}
