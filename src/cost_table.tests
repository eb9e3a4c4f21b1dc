import ./shorthand { names, reviews }

test "the table has the repeats, the work under way and the finished work of dropouts" {
  round = Round {
    members: names("abcde"),
    reviews_each: 1,
    teams: [names("ac")],
    earlier: reviews("ab ab ba bc ac ad bd xa"),
  }

  progress = Progress {
    assigned: reviews("ab ab cb ca da"),
    finished: reviews("bc bd de bd"),
    dropouts: names("de"),
  }

  (roster, spare) = (Roster.of(round), progress.spare_reviews(round))
  costs = CostTable.of(round, roster, roster.earlier_pairs(round), progress, spare)
  expect costs.stays == [true, true, true, false, false]
  expect costs.settled.keys() == [Pair { reviewer: 1, author: 2 }]
  expect costs.listed == Map.of_pairs([
    (Pair { reviewer: 0, author: 1 }, Cost { canceled: -1, repeats: 2 }),
    (Pair { reviewer: 1, author: 0 }, Cost { repeats: 1 }),
    (Pair { reviewer: 2, author: 1 }, Cost { canceled: -1 }),
    (Pair { reviewer: 1, author: 3 }, Cost { lost: -1 }),
  ])
}
