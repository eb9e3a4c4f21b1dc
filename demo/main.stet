// Two weeks of peer grading in a class of six, and a dropout in the second, early or late.

import peer_review {
  Count, Helpers, Progress, Review, Round, Shortage, StandIn, assign, repair, rescue,
}

fn describe(reviews: [Review]) -> Text {
  if reviews.is_empty() { return "none" }
  reviews.map(review => "{review.reviewer} -> {review.author}").join(", ")
}

fn describe_counts(counts: [Count]) -> Text {
  if counts.is_empty() { return "none" }
  counts.map(count => "{count.name} by {count.reviews}").join(", ")
}

fn print_assignment(title: Str, round: Round, reviews: [Review]) {
  Console.print(title)
  for name in round.members {
    authors = reviews.filter(review => review.reviewer == name).map(review => review.author)
    Console.print("  {name} reviews {authors.join(" and ")}")
  }
}

fn main() {
  var round = Round {
    members: ["Ada", "Ben", "Cho", "Dev", "Eva", "Fay"],
    reviews_each: 2,
    teams: [["Ada", "Ben"], ["Cho", "Dev"]],
    forbidden: [("Eva", "Fay")],
    seed: 1,  // For a surprise, pass a random one and keep it secret. It will do for every week.
  }

  first_week = assign(round)
  print_assignment("Week 1", round, first_week)

  round.earlier += first_week
  second_week = assign(round)
  print_assignment("Week 2, with nobody reviewing the same person again", round, second_week)

  finished = second_week.filter(review => review.reviewer == "Ada")
  repaired = repair(round, Progress { assigned: second_week, finished, dropouts: ["Fay"] })
  Console.print("Fay drops out, when only Ada has finished")
  Console.print("  canceled: {describe(repaired.canceled)}")
  Console.print("  added: {describe(repaired.added)}")
  Console.print("  finished, but no longer counted: {describe(repaired.extra)}")

  all_but_fay = second_week.filter(review => review.reviewer != "Fay")
  late = Progress { assigned: second_week, finished: all_but_fay, dropouts: ["Fay"] }
  rescued = rescue(round, late, Helpers {
    stand_ins: [StandIn { name: "Tam", limit: 5, may_not_review: ["Ada"] }],
  })

  Console.print("Or she drops out when the rest have finished, and Tam stands in for all but Ada")
  Console.print("  added: {describe(rescued.added)}")
  Console.print("  short: {describe_counts(rescued.short)}")

  Console.print("Week 3, with the two teams merged")
  round.teams = [["Ada", "Ben", "Cho", "Dev"]]
  _ = assign(round) catch Shortage(shortage) { Console.print("  {shortage}") }
}
