// Rescues with known answers. The members are a, b, c and so on, and the stand-ins t, u and v.

import peer_review {
  Count, HelperError, Helpers, InputError, Progress, Rescue, Review, Round, Shortage, StandIn,
  Volunteer, repair, rescue,
}
import /src/shorthand { after, names, reviews }

// "a1 b2" is one review for a, and two for b.
fn counts(words: Str) -> List<Count> {
  words.words()
    .map(word => Count { name: word[..1], reviews: word[1..].to_int() else panic("no number") })
}

fn answer(
  all: Str,
  added: Str = "",
  canceled: Str = "",
  short: Str = "",
  excused: Str = "",
  help: Str = "",
) -> Rescue {
  Rescue {
    reviews: reviews(all),
    added: reviews(added),
    canceled: reviews(canceled),
    short: counts(short),
    excused: counts(excused),
    help: counts(help),
  }
}

// Each of them volunteers one review.
fn volunteers(letters: Str) -> Helpers {
  Helpers { volunteers: names(letters).map(name => Volunteer { name, additional: 1 }) }
}

fn stand_ins(listed: [StandIn]) -> Helpers { Helpers { stand_ins: listed } }

fn five(seed: Int) -> Round {
  Round { members: names("abcde"), reviews_each: 1, teams: [names("ad")], seed }
}

const late = after("ab bc cd de ea", "ab bc cd de", "e")
const tam = StandIn { name: "t", limit: 5, may_not_review: ["a"] }
const uma = StandIn { name: "u", limit: 1 }

test "where a repair has a shortage, a rescue names the author who is short" {
  round = five(each(0..20))
  expect repair(round, late) fails Shortage { .. }
  expect rescue(round, late) == answer("ab bc cd de", canceled: "ea", short: "a1")
}

test "a volunteer covers the gap, unless they're a teammate" {
  expect rescue(five(each(0..20)), late, volunteers("cd"))
    == answer("ab bc ca cd de", added: "ca", canceled: "ea", help: "c1")
}

test "a stand-in covers the gap and keeps it, until they drop out too" {
  (round, helpers) = (five(each(0..20)), stand_ins([tam, uma]))
  first = rescue(round, late, helpers)
  expect first == answer("ab bc cd de ua", added: "ua", canceled: "ea", help: "u1")
  later = Progress { ..late, assigned: first.reviews }
  expect rescue(round, later, helpers) == answer("ab bc cd de ua", help: "u1")
  expect rescue(round, Progress { ..later, dropouts: names("eu") }, helpers)
    == answer("ab bc cd de", canceled: "ua", short: "a1")
}

test "help is used to save a cancellation, but not if a member can do as well" {
  (round, early) = (five(each(0..20)), Progress { ..late, finished: [] })
  expect rescue(round, early) == answer("ab ba cd dc", added: "ba dc", canceled: "bc de ea")
  expect rescue(round, early, stand_ins([uma]))
    == answer("ab bc cd ua", added: "ua", canceled: "de ea", excused: "d1", help: "u1")
  expect rescue(Round { ..round, teams: [] }, early, stand_ins([uma]))
    == answer("ab bc cd da", added: "da", canceled: "de ea")
}

test "everyone gets one review before anyone gets two" {
  round = Round {
    members: names("ab"),
    reviews_each: 2,
    teams: [names("ab")],
    earlier: reviews("tb"),
    seed: each(0..20),
  }

  expect rescue(round, after("ta ua", "", ""), stand_ins([StandIn { name: "t", limit: 1 }, uma]))
    == answer("ta ub", added: "ub", canceled: "ua", short: "a1 b1", excused: "a2 b2", help: "t1 u1")
}

test "a review that a repair made extra counts toward its reviewer's limit" {
  round = Round { members: names("abcd"), reviews_each: 1, seed: each(0..20) }
  progress = after("ab ad bc ca", "ad", "d")
  expect rescue(round, progress) == answer("ad bc ca", canceled: "ab", short: "b1")
  expect rescue(round, progress, volunteers("a")) == answer("ab ad bc ca", help: "a1")
  expect rescue(round, Progress { ..progress, finished: reviews("ad db") })
    == answer("ad bc ca db", canceled: "ab")
}

test "a rescue takes in a latecomer and a new conflict" {
  round = Round {
    members: names("abcd"),
    reviews_each: 1,
    forbidden: [("a", "c")],
    seed: each(0..20),
  }

  expect rescue(round, after("ab bc ca", "", ""))
    == answer("ab bc cd da", added: "cd da", canceled: "ca")
}

test "a mistake about a helper is refused by name" {
  round = five(each(0..20))
  expect rescue(round, late, volunteers("cc")) fails HelperError.duplicate_helper("c")
  expect rescue(round, late, volunteers("z")) fails InputError.unknown_member("z")
  expect rescue(round, late, stand_ins([
    StandIn { ..uma, name: "a" },
  ])) fails HelperError.stand_in_is_member("a")
  expect rescue(round, late, stand_ins([
    StandIn { ..tam, may_not_review: ["z"] },
  ])) fails InputError.unknown_member("z")
  expect rescue(round, Progress { ..late, assigned: late.assigned + reviews("bt") }, stand_ins([
    tam,
  ])) fails HelperError.stand_in_reviewed("t")
  expect rescue(round, Progress { ..late, finished: late.finished + reviews("ta") }, stand_ins([
    tam,
  ])) fails InputError.finished_conflict(Review { reviewer: "t", author: "a" })
}

test "finished reviews over a limit stand, and are help only if they're a helper's" {
  round = Round { members: names("abcde"), reviews_each: 1 }
  helpers = Helpers { ..volunteers("a"), stand_ins: [uma] }
  expect rescue(round, after("", "ab ac ad ba bc ua ub", "eu"), helpers)
    == answer("ab ac ad ba bc ua ub", excused: "c1 d1", help: "a2 u2")
}

test "every list follows the members, and then the stand-ins" {
  round = Round { members: names("cba"), reviews_each: 1, teams: [names("abc")] }
  expect rescue(
    round,
    after("ta ab ac ca tc ua", "tc ua", ""),
    stand_ins([uma, StandIn { ..tam, limit: 1 }]),
  ) == answer("ua tc", canceled: "ca ac ab ta", short: "b1", excused: "c1 b1 a1", help: "u1 t1")
}

test "the number of reviews and the limits may be as large as can be" {
  most = Size.largest()
  helpers = Helpers {
    volunteers: [Volunteer { name: "a", additional: most }],
    stand_ins: [StandIn { ..tam, limit: most }],
  }

  expect rescue(Round { members: names("ab"), reviews_each: most }, Progress {}, helpers) == answer(
    "ab ba tb",
    added: "ab ba tb",
    short: "a{most - 1} b{most - 2}",
    excused: "a{most - 1} b{most - 1}",
    help: "t1",
  )
}

test "with no members or no reviews each, nothing is asked of anyone" {
  expect rescue(Round { members: [], reviews_each: 3 }, Progress {}, stand_ins([uma])) == answer("")
  expect rescue(Round { ..five(0), reviews_each: 0 }, after("ab bc ua", "ab", ""), stand_ins([uma]))
    == answer("ab", canceled: "bc ua")
}

// One team of six, so that only stand-ins can review.
fn one_team(seed: Int, earlier: Str = "") -> Round {
  members = names("abcdef")
  Round { members, reviews_each: 1, teams: [members], earlier: reviews(earlier), seed }
}

// "t4 u40" is two stand-ins, with limits of 4 and 40.
fn limited(words: Str) -> Helpers {
  stand_ins(counts(words).map(count => StandIn { name: count.name, limit: count.reviews }))
}

// Rescues a round of `one_team`, in which everyone is served and nothing is canceled.
fn covered(round: Round, progress: Progress, helpers: Helpers) -> Rescue {
  rescued = rescue(round, progress, helpers)
  expect rescued.short.is_empty() and rescued.canceled.is_empty()
  expect rescued.excused == counts("a1 b1 c1 d1 e1 f1")
  rescued
}

test "help is shared among the stand-ins who stay" {
  (round, helpers) = (one_team(each(0..20)), limited("t10 u10 v10"))
  expect covered(round, Progress {}, helpers).help == counts("t2 u2 v2")
  expect covered(round, after("", "", "v"), helpers).help == counts("t3 u3")
}

test "help is shared by numbers, and not in proportion to the limits" {
  round = one_team(each(0..20))
  expect covered(round, Progress {}, limited("t4 u40")).help == counts("t3 u3")
  expect covered(round, Progress {}, limited("t1 u2 v10")).help == counts("t1 u2 v3")
}

test "help that's finished or under way counts, so a late helper gets the new work" {
  rescued = covered(one_team(each(0..20)), after("ta tb tc", "ta tb", ""), limited("t10 u10"))
  expect rescued.added == reviews("ud ue uf") and rescued.help == counts("t3 u3")
}

test "nothing is canceled to even out the help" {
  rescued = covered(one_team(each(0..20)), after("ta tb tc td te", "", ""), limited("t10 u10"))
  expect rescued.added == reviews("uf") and rescued.help == counts("t5 u1")
}

test "sharing comes before repeats, which then decide who reviews whom" {
  (seed, helpers) = (each(0..20), limited("t10 u10"))
  expect covered(one_team(seed, "ta tb tc td te tf"), Progress {}, helpers).help == counts("t3 u3")
  expect covered(one_team(seed, "ta tb tc"), Progress {}, helpers).added
    == reviews("td te tf ua ub uc")
}

// Each of six has the next two, and e and f drop out. c, d and t each offer five.
fn rescue_circle(seed: Int, finished: Str) -> Rescue {
  volunteers = names("cd").map(name => Volunteer { name, additional: 5 })
  rescued = rescue(
    Round { members: names("abcdef"), reviews_each: 2, seed },
    after("ab ac bc bd cd ce de df ef ea fa fb", finished, "ef"),
    Helpers { ..limited("t5"), volunteers },
  )

  expect rescued.short.is_empty() and rescued.excused.is_empty()
  rescued
}

test "volunteers and stand-ins share alike" {
  rescued = rescue_circle(each(0..20), "ab ac bc bd cd ce de df")
  expect rescued.added.map(review => review.author).sorted() == names("aab")
  expect rescued.canceled == reviews("ea ef fa fb") and rescued.help == counts("c1 d1 t1")
}

test "no help is asked for just to share it" {
  expect rescue_circle(each(0..20), "")
    == answer("ab ac bc bd ca cd da db", added: "ca da db", canceled: "ce de df ea ef fa fb")
}

test "nobody goes short to wait for a helper who has room but can't take the work" {
  (round, free_hand) = (one_team(each(0..20)), StandIn { name: "t", limit: 10 })
  for (barred, help) in [("abcdef", "t6"), ("abcde", "t5 u1"), ("abc", "t3 u3")] {
    helpers =
      stand_ins([free_hand, StandIn { name: "u", limit: 10, may_not_review: names(barred) }])
    expect covered(round, Progress {}, helpers).help == counts(help)
  }
}

test "help is passed along a chain to a helper who can't take it directly" {
  helpers = stand_ins([
    StandIn { name: "t", limit: 10, may_not_review: names("ef") },
    StandIn { name: "u", limit: 10, may_not_review: names("ab") },
    StandIn { name: "v", limit: 10, may_not_review: names("abcd") },
  ])

  expect covered(one_team(each(0..20)), Progress {}, helpers).added == reviews("ta tb uc ud ve vf")
}

test "where one of two reviews has to be canceled, it's the busier helper's" {
  round = one_team(each(0..20), "ua")
  rescued = rescue(round, after("ta tb tc td ua ue uf", "", ""), limited("t10 u10"))
  expect rescued.canceled == reviews("ta") and rescued.help == counts("t3 u3")
}
