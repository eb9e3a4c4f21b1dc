import ./shorthand { names, reviews }

fn passes(round: Round, pairs: Str, progress: Progress = Progress {}) -> Bool {
  completes(round, Roster.of(round), progress, progress.spare_reviews(round), reviews(pairs))
}

const four = Round { members: names("abcd"), reviews_each: 1 }

test "an even assignment passes" { expect passes(four, each("ab bc cd da", "ab ba cd dc")) }

test "too few or too many reviews are caught, whether given or received" {
  expect not passes(four, each("", "ab bc ca", "ab bc cd da ac", "ab cb bd da", "ba bc db ad"))
}

test "a review of oneself, of a stranger or of the same person twice is caught" {
  expect not passes(four, each("aa bc cd db", "ax xb bc cd da"))
  expect not passes(Round { ..four, reviews_each: 2 }, "ab ab ba ba cd cd dc dc")
}

test "a conflict is caught" {
  expect not passes(Round { ..four, teams: [names("ab")] }, "ab bc cd da")
  expect not passes(Round { ..four, forbidden: [("b", "a")] }, "ab bc cd da")
}

test "a dropout's reviews count only if they're finished" {
  expect passes(four, "ab bc ca", Progress { dropouts: ["d"] })
  expect passes(four, "ab bc cd da", Progress { dropouts: ["d"], finished: reviews("cd da") })
  finished = reviews(each("", "cd", "da"))
  expect not passes(four, "ab bc cd da", Progress { dropouts: ["d"], finished })
}

test "losing a finished review is caught" {
  expect not passes(four, "ab bc ca", Progress { dropouts: ["d"], finished: reviews("ba") })
}

test "a spare review may be left out, but no other" {
  progress = Progress { finished: reviews("ab ac cd") }
  expect passes(four, each("ab bc cd da", "ac cd db ba"), progress)
  expect not passes(four, "ab bd dc ca", progress)
}
