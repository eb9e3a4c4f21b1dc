import ./src/shorthand { after, names, reviews }

test "with no conflicts, one review each goes around a single circle" {
  assigned = assign(Round { members: names("abcdefg"), reviews_each: 1, seed: each(0..5) })
  next = Map.of(assigned, review => (review.reviewer, review.author))
  var visited = Set<Text>(), name: Text = "a"
  while visited.add(name) { name = next[name] }
  expect visited.size == 7
}

test "reviews come in the order of the members" {
  expect assign(Round { members: names("cab"), reviews_each: 2 }) == reviews("ca cb ac ab bc ba")
}

test "the seed decides the draw" {
  round = Round { members: names("abcdefgh"), reviews_each: 2 }
  expect assign(round) == assign(round)
  expect assign(round) != assign(Round { ..round, seed: 1 })
}

test "the seed still decides the draw once everyone has met" {
  var round = Round { members: names("abcde"), reviews_each: 1 }
  for _ in 0..4 { round.earlier += assign(round) }
  draws = Set.of(List.filled_by(20, seed => assign(Round { ..round, seed })))
  expect draws.size > 10
}

test "conflicts are rerouted to the only assignment that there is" {
  round = Round {
    members: names("abcdef"),
    reviews_each: 1,
    teams: [names("abc"), names("def")],
    forbidden: [("a", "e"), ("a", "f"), ("f", "b")],
    seed: each(0..20),
  }

  expect assign(round) == reviews("ad be cf da eb fc")
}

test "round after round, everyone meets everyone before anyone is met again" {
  var round = Round { members: names("abcdefg"), reviews_each: 2, seed: each(0..5) }
  for lap in 1..=3 {
    for _ in 0..3 { round.earlier += assign(round) }
    expect round.earlier.all(review => round.earlier.count(other => other == review) == lap)
  }
}

test "reviewing someone who reviewed you is fresh" {
  round = Round { members: names("abc"), reviews_each: 1, earlier: reviews("ab"), seed: each(0..9) }
  expect assign(round) == reviews("ac ba cb")
}

test "earlier reviews never override a conflict, and may name people who have gone" {
  earlier = reviews("ab ba aa xa by ac ca bd db")
  round = Round { members: names("abcd"), reviews_each: 1, teams: [names("ab")], earlier }
  expect assign(round) == reviews("ad bc cb da")
}

test "a team of more than half the members is short of partners" {
  round = Round {
    members: names("abcde"),
    reviews_each: 2,
    teams: [names("ace")],
    seed: each(0..5),
  }

  expect assign(round) fails Shortage { members: ["a", "c", "e"], needed: 6, available: 4 }
}

test "a shortage leaves out the members who have partners to spare" {
  teams = [names("abcd"), names("abef")]
  round = Round { members: names("abcdefg"), reviews_each: 1, teams, seed: each(0..5) }
  expect assign(round) fails Shortage { members: ["a", "b"], needed: 2, available: 1 }
}

test "nobody can give more reviews than there are other members" {
  needed = each(3, 4, Size.largest())
  round = Round { members: names("abc"), reviews_each: needed }
  expect assign(round) fails Shortage { members: ["a"], needed, available: 2 }
}

test "no members or no reviews make an empty assignment" {
  expect assign(Round { members: [], reviews_each: each(0, 3, Size.largest()) }) == []
  expect assign(Round { members: names(each("a", "ab")), reviews_each: 0 }) == []
}

test "a name twice in a team, an empty team and a pair of one member aren't refused" {
  round = Round {
    members: names("abcd"),
    reviews_each: 2,
    teams: [names("aab"), []],
    forbidden: [("c", "c")],
    seed: each(0..20),
  }

  expect assign(round) == reviews("ac ad bc bd ca cb da db")
}

test "failures explain themselves" {
  expect "{Shortage { members: names("ab"), needed: 2, available: 1 }}"
    == "a, b must give 2 reviews, but can give at most 1"
  expect "{InputError.unknown_member("x")}" == "x isn't a member"
  expect "{InputError.duplicate_member("x")}" == "x is listed as a member twice"
  expect "{InputError.finished_conflict(reviews("ab")[0])}"
    == "a has reviewed b, which isn't allowed"
}

const four = Round { members: names("abcd"), reviews_each: 1 }

test "the circle closes over a dropout" {
  expect repair(four, after("ab bc cd da", each("", "ab", "ab bc ab"), "d")).counted
    == reviews("ab bc ca")
}

test "a review that's under way is moved only if it has to be" {
  round = Round { members: names("abcde"), reviews_each: 1, seed: each(0..5) }
  expect repair(round, after("ab ba cd de ec", "", "e")).counted == reviews("ab ba cd dc")
  expect repair(round, after("ab ba cd de ec", "cd de", "a")).counted == reviews("bc cd de eb")
}

test "keeping a review that's under way comes before avoiding a repeat" {
  round = Round { ..four, earlier: reviews("ab ab bc ca ca") }
  expect repair(round, after("ab bc cd da", "", "d")).counted == reviews("ab bc ca")
}

test "a dropout's finished reviews count when they even out" {
  expect repair(four, after("ab bc cd da", "cd da", "d")).counted == reviews("ab bc cd da")
}

test "a repair says what's new and what's called off" {
  expect repair(four, after("ab bc cd da cd", "ab", "d")) == Repair {
    counted: reviews("ab bc ca"),
    extra: [],
    added: reviews("ca"),
    canceled: reviews("cd da"),
  }
}

test "a review or a dropout that's listed twice is reported once" {
  expect repair(four, after("ab bc cd da da ab", "cd ab cd ab", "dd")) == Repair {
    counted: reviews("ab bc ca"),
    extra: reviews("cd"),
    added: reviews("ca"),
    canceled: reviews("da"),
  }
}

test "a finished review that can't be counted stands as an extra" {
  extra = reviews(each("cd", "da"))
  repaired = repair(four, Progress { ..after("ab bc cd da", "", "d"), finished: extra + extra })
  expect repaired.extra == extra and repaired.added == reviews("ca")
  expect repaired.all() == reviews("ab bc ca") + extra
}

test "a second dropout can make an extra review count again" {
  round = Round { members: names("abcde"), reviews_each: 1 }
  first = repair(round, after("ab bc cd de ea", "de", "e"))
  expect first.extra == reviews("de") and first.added == reviews("da")
  second = repair(round, Progress { ..after("", "de ab", "ea"), assigned: first.all() })
  expect second
    == Repair { counted: reviews("ab bc cd de"), extra: [], added: [], canceled: reviews("da") }
}

test "when everyone has dropped out, the finished reviews still stand" {
  repaired = repair(four, after("ab bc cd da", "bc", "abcd"))
  expect repaired.all() == reviews("bc") and repaired.canceled == reviews("ab cd da")
}

test "a repair is refused rather than take away a finished review" {
  expect repair(four, after("ab ba cd dc", "ab ba", "d")) fails Shortage {
    members: ["c"],
    needed: 1,
    available: 0,
  }
}

test "a repair takes in a latecomer and a new conflict" {
  round = Round { members: names("abcde"), reviews_each: 1, forbidden: [("d", "a")] }
  expect repair(round, after("ab bc cd da", "", "")).counted == reviews("ab bc cd de ea")
}

test "progress that doesn't fit the round is refused" {
  expect repair(four, after("ab", "", "x")) fails :unknown_member("x")
  expect repair(four, after(each("ax", "xa"), "", "")) fails :unknown_member("x")
  expect repair(four, after("", each("ax", "xa"), "")) fails :unknown_member("x")
  expect repair(
    Round { ..four, teams: [names("ab")] },
    after("", "ab", ""),
  ) fails :finished_conflict(Review { reviewer: "a", author: "b" })
}

test "a finished review with a conflict is refused even if it would only be an extra" {
  round = Round { ..four, teams: [names("ad")], forbidden: [("d", "b")] }
  finished = each("dd", "ad", "da", "bd", "db")
  expect repair(round, after("", finished, "d")) fails :finished_conflict(_)
}

test "finished reviews by or of dropouts are never too many" {
  expect repair(four, after("", "ab ad db dc", "d")).extra == reviews("ad db dc")
}

const five = Round { members: names("abcde"), reviews_each: 1, teams: [names("ad")] }

test "a canceled review that was finished beside its replacement stands as an extra" {
  expect repair(Round { ..five, seed: each(0..20) }, after("ab ba cd dc", "ba bc", "e"))
    == Repair { counted: reviews("ab ba cd dc"), extra: reviews("bc"), added: [], canceled: [] }
}

test "a spare review is extra if counting it would cancel another" {
  expect repair(Round { ..five, seed: each(0..20) }, after("ab ba cd dc", "bc dc", "e"))
    == Repair { counted: reviews("ab ba cd dc"), extra: reviews("bc"), added: [], canceled: [] }
}

test "a spare review that was extra is counted after another dropout" {
  expect repair(Round { ..five, seed: each(0..20) }, after("ab ba cd dc", "ba bc", "ed"))
    == Repair {
      counted: reviews("ab bc ca"),
      extra: reviews("ba"),
      added: reviews("ca"),
      canceled: reviews("cd dc"),
    }
}

test "a review of a dropout doesn't make another one spare" {
  expect repair(Round { ..five, seed: each(0..20) }, after("ab ba cd dc", "ba bc", "ea"))
    == Repair {
      counted: reviews("bc cd db"),
      extra: reviews("ba"),
      added: reviews("db"),
      canceled: reviews("ab dc"),
    }
}

test "a finished review with a conflict is refused even if it's spare" {
  round = Round { ..five, forbidden: [("b", "c")], seed: each(0..20) }
  expect repair(round, after("ab ba cd dc", "ba bc", "e")) fails :finished_conflict(Review {
    reviewer: "b",
    author: "c",
  })
}

test "as many spare reviews are counted as can be, even if that cancels another" {
  expect repair(Round { ..four, seed: each(0..20) }, after("ac ca bd db", "ab ac dc", ""))
    == Repair {
      counted: reviews("ab bd ca dc"),
      extra: reviews("ac"),
      added: [],
      canceled: reviews("db"),
    }
}

test "the number of reviews may be lowered after they're all finished" {
  round = Round { members: names("abc"), reviews_each: 1, seed: each(0..20) }
  repaired = repair(round, after("ab ac ba bc ca cb", "ab ac ba bc ca cb", ""))
  circles = (reviews("ab bc ca"), reviews("ac ba cb"))
  expect circles == (repaired.counted, repaired.extra)
    or circles == (repaired.extra, repaired.counted)
  expect repaired.added.is_empty() and repaired.canceled.is_empty()
}

test "reviews that aren't spare are counted, even if that leaves a shortage" {
  forbidden: List<(Text, Text)> = [("f", "c"), ("f", "d"), ("f", "e")]
  round = Round { members: names("abcdef"), reviews_each: 1, forbidden, seed: each(0..20) }
  expect repair(round, after("", "ab ba cd ce", "")) fails Shortage {
    members: ["f"],
    needed: 1,
    available: 0,
  }
}

test "a repair that's given its own answer asks for nothing more" {
  done = "ab bc ca ac ba bd da"
  repaired = repair(Round { ..four, seed: each(0..20) }, after(done, done, "d"))
  expect repaired.counted.size == 3 and repaired.extra.size == 4
  expect repaired.added.is_empty() and repaired.canceled.is_empty()
}

test "a finished review between two dropouts is extra" {
  round = Round { members: names("abcde"), reviews_each: 1, seed: each(0..20) }
  expect repair(round, after("ab bc cd de ea", "de", "de")) == Repair {
    counted: reviews("ab bc ca"),
    extra: reviews("de"),
    added: reviews("ca"),
    canceled: reviews("cd ea"),
  }
}

test "if there are too few members for the number, a shortage names the first who stays" {
  round = Round { members: names("abc"), reviews_each: 3, seed: each(0..20) }
  expect repair(round, after("", "", "a")) fails Shortage {
    members: ["b"],
    needed: 3,
    available: 1,
  }
}

test "finishing a review as it was assigned can make a repair cancel another, to save an extra" {
  round = Round { members: names("abcdef"), reviews_each: 2, seed: each(0..20) }
  done = "ad ae ba bf ca cb db dc eb ec fc"
  before = repair(round, after("{done} bd de", done, "f"))
  expect before.added.is_empty() and before.canceled.is_empty()
  expect before.extra == reviews("bf db fc")

  later = repair(round, after("{done} bd de", "{done} de", "f"))
  expect later.canceled == reviews("bd")
  expect (later.added, later.extra) == (reviews("ed"), reviews("dc eb"))
    or (later.added, later.extra) == (reviews("cd"), reviews("cb dc"))
}

test "a repair cancels a volunteer's help, and refuses a stand-in's" {
  round = Round { members: names("abcde"), reviews_each: 1, seed: each(0..20) }
  done = "ab bc cd de"
  expect repair(round, after("{done} ca", done, "e")) == Repair {
    counted: reviews("ab bc cd da"),
    extra: reviews("de"),
    added: reviews("da"),
    canceled: reviews("ca"),
  }

  expect repair(round, after("{done} ta", done, "e")) fails :unknown_member("t")
}

// Callers may have stored a seed, so this pins which of the best answers it picks.
test "a seed picks the assignment and the repair that it always has" {
  round = Round {
    members: ["Ada", "Ben", "Cho", "Dev", "Eva", "Fay"],
    reviews_each: 2,
    teams: [["Ada", "Ben"], ["Cho", "Dev"]],
    forbidden: [("Eva", "Fay")],
  }

  assigned = assign(round)
  expect initials(assigned) == "AC AD BD BE CA CF DE DF EB EC FA FB"
  repaired = repair(round, Progress { assigned, finished: assigned[..2], dropouts: ["Fay"] })
  expect repaired.extra.is_empty()
  expect initials(repaired.added) == "CB DA" and initials(repaired.canceled) == "CF DF FA FB"
}

fn initials(listed: [Review]) -> Text {
  listed.map(review => "{review.reviewer[..1]}{review.author[..1]}").join(" ")
}
