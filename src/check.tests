import ./helpers { StandIn, Volunteer }
import ./shorthand { names, reviews }

fn passes(round: Round, pairs: Str, progress: Progress = Progress {}) -> Bool {
  completes(round, Roster.of(round), progress, progress.spare_reviews(round), reviews(pairs))
}

const four = Round { members: names("abcd"), reviews_each: 1 }

test "an even assignment passes" { expect passes(four, each("ab bc cd da", "ab ba cd dc")) }

test "too few or too many reviews are caught, whether given or received" {
  expect not passes(four, each("", "ab bc ca", "ab bc cd da ac", "ab cb bd da", "ba bc db ad"))
}

test "a review of oneself, of a stranger or of the same person twice is caught" {
  expect not passes(four, each("aa bc cd db", "ax xb bc cd da"))
  expect not passes(Round { ..four, reviews_each: 2 }, "ab ab ba ba cd cd dc dc")
}

test "a conflict is caught" {
  expect not passes(Round { ..four, teams: [names("ab")] }, "ab bc cd da")
  expect not passes(Round { ..four, forbidden: [("b", "a")] }, "ab bc cd da")
}

test "a dropout's reviews count only if they're finished" {
  expect passes(four, "ab bc ca", Progress { dropouts: ["d"] })
  expect passes(four, "ab bc cd da", Progress { dropouts: ["d"], finished: reviews("cd da") })
  finished = reviews(each("", "cd", "da"))
  expect not passes(four, "ab bc cd da", Progress { dropouts: ["d"], finished })
}

test "losing a finished review is caught" {
  expect not passes(four, "ab bc ca", Progress { dropouts: ["d"], finished: reviews("ba") })
}

test "a spare review may be left out, but no other" {
  progress = Progress { finished: reviews("ab ac cd") }
  expect passes(four, each("ab bc cd da", "ac cd db ba"), progress)
  expect not passes(four, "ab bd dc ca", progress)
}

// The volunteer is a, for one more review. The stand-in t has a limit of 1, and may not review a.
fn passes_as_rescue(pairs: Str, progress: Progress = Progress {}) -> Bool {
  helpers = Helpers {
    volunteers: [Volunteer { name: "a", additional: 1 }],
    stand_ins: [StandIn { name: "t", limit: 1, may_not_review: ["a"] }],
  }

  crew = Crew.of(Round { ..four, teams: [names("ad")] }, helpers)
  rescues(crew, progress, reviews(pairs), Workload.of(reviews(pairs)))
}

test "a rescue may fall short, and may use its helpers" {
  expect passes_as_rescue(each("", "ab", "ab ac td ba"))
}

test "a rescue that goes over a limit is caught, with finished reviews counted" {
  expect not passes_as_rescue(each("ba bc", "tb tc", "ab cb"))
  expect not passes_as_rescue("ba bc", Progress { finished: reviews("ba"), dropouts: ["a"] })
  expect passes_as_rescue("ba bc", Progress { finished: reviews("ba bc") })
}

test "a rescue with a conflict, a stranger or a review of a stand-in is caught" {
  expect not passes_as_rescue(each("ad", "ta", "aa", "xb", "bt"))
}

test "a rescue that loses a finished review, lists one twice or involves a dropout is caught" {
  expect not passes_as_rescue(each("", "ab ab"), Progress { finished: reviews("ab") })
  expect not passes_as_rescue("tb", Progress { dropouts: [each("t", "b")] })
}
