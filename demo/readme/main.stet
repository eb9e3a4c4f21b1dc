import peer_review { Helpers, Progress, Review, Round, StandIn, assign, repair, rescue }

fn show(title: Str, reviews: [Review]) {
  listed = reviews.map(review => "{review.reviewer}→{review.author}").join(" ")
  Console.print("{title}: {listed}")
}

fn main() {
  round = Round {
    members: ["Ada", "Ben", "Cho", "Dev", "Eva", "Fay"],
    reviews_each: 2,
    teams: [["Ada", "Ben"], ["Cho", "Dev"]],
    forbidden: [("Eva", "Fay")],
    seed: 0,  // For a surprise, pass a large random number and keep it secret.
  }

  assigned = assign(round)
  show("Assigned", assigned)

  // Fay drops out early, when only Ada has finished.
  by_ada = assigned.filter(review => review.reviewer == "Ada")
  repaired = repair(round, Progress { assigned, finished: by_ada, dropouts: ["Fay"] })
  show("The repair cancels", repaired.canceled)
  show("The repair adds", repaired.added)

  // Or she drops out late, when everyone else has finished, and Tam stands in for her.
  by_others = assigned.filter(review => review.reviewer != "Fay")
  late = Progress { assigned, finished: by_others, dropouts: ["Fay"] }
  tam = StandIn { name: "Tam", limit: 5, may_not_review: ["Ada"] }
  rescued = rescue(round, late, Helpers { stand_ins: [tam] })
  show("The rescue cancels", rescued.canceled)
  show("The rescue adds", rescued.added)
  for short in rescued.short { Console.print("{short.name} is short by {short.reviews}.") }
}
