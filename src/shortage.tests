import ./shorthand { names, reviews }

fn judge(round: Round, suspects: Str, progress: Progress = Progress {}) -> Shortage? {
  confirm(round, Roster.of(round), progress, progress.spare_reviews(round), names(suspects))
}

const five = Round { members: names("abcde"), reviews_each: 1, teams: [names("abc")] }

test "only members who are really short are confirmed" {
  expect judge(five, each("cab", "abca"))
    == Shortage { members: names("abc"), needed: 3, available: 2 }
  expect judge(five, each("", "ab", "aab", "abcde", "abx")) is none
  expect judge(five, "abc", Progress { dropouts: ["c"] }) is none
}

test "a review that someone else has finished uses up its author's room" {
  expect judge(five, "ab", Progress { finished: reviews("de") })
    == Shortage { members: names("ab"), needed: 2, available: 1 }
}

test "a spare review leaves its author's room open" {
  expect judge(five, "ab", Progress { finished: reviews("de da") }) is none
}

test "a finished review of a dropout helps only if one by a dropout makes up for it" {
  expect judge(five, "abc", Progress { finished: reviews("ae"), dropouts: ["e"] })
    == Shortage { members: names("abc"), needed: 3, available: 1 }
  expect judge(five, "abc", Progress { finished: reviews("ae eb"), dropouts: ["e"] })
    == Shortage { members: names("abc"), needed: 3, available: 2 }
}
