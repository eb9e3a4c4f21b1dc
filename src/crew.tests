import ./helpers { Volunteer }
import ./shorthand { names, reviews }

const three = Round { members: names("abc"), reviews_each: 2, teams: [names("ab")] }
const cho = Volunteer { name: "c", additional: 1 }
const tam = StandIn { name: "t", limit: 5, may_not_review: ["a"] }

fn crew_of(volunteers: [Volunteer], stand_ins: [StandIn], round: Round = three) -> Crew {
  Crew.of(round, Helpers { volunteers, stand_ins })
}

test "a volunteer's limit adds to their share, and a stand-in has no share" {
  crew = crew_of([cho], [tam])
  expect crew.round.members.map(name => (crew.share(name), crew.limit(name), crew.is_helper(name)))
    == [(2, 2, false), (2, 2, false), (2, 3, true), (0, 5, true)]
}

test "a stand-in may review any member who isn't on their list" {
  crew = crew_of([], [tam])
  expect names("abc").filter(name => crew.roster.permits("t", name)) == names("bc")
}

test "a helper who is listed twice is refused" {
  expect crew_of([cho, Volunteer { ..cho, additional: 0 }], []) fails HelperError.duplicate_helper(
    "c"
  )
  expect crew_of([], [tam, tam]) fails HelperError.duplicate_helper("t")
}

test "a volunteer has to be a member, and a stand-in mustn't be" {
  expect crew_of([Volunteer { ..cho, name: "t" }], [tam]) fails InputError.unknown_member("t")
  expect crew_of([cho], [StandIn { ..tam, name: "c" }]) fails HelperError.stand_in_is_member("c")
}

test "only members may be on a stand-in's list, in a team or in a forbidden pair" {
  uma = StandIn { name: "u", limit: 1, may_not_review: ["t"] }
  expect crew_of([], [tam, uma]) fails InputError.unknown_member("t")
  expect crew_of([], [tam], Round {
    ..three,
    teams: [names("tb")],
  }) fails InputError.unknown_member("t")

  expect crew_of([], [tam], Round {
    ..three,
    forbidden: [("t", "b")],
  }) fails InputError.unknown_member("t")
}

test "the progress may name a stand-in as a reviewer or a dropout, but not as an author" {
  crew = crew_of([], [tam])
  crew.validate(Progress { assigned: reviews("ta tb"), finished: reviews("tb"), dropouts: ["t"] })
  expect crew.validate(Progress { assigned: reviews("bt") }) fails HelperError.stand_in_reviewed(
    "t"
  )
  expect crew.validate(Progress { finished: reviews("bt") }) fails HelperError.stand_in_reviewed(
    "t"
  )
  expect crew.validate(Progress { assigned: reviews("ub") }) fails InputError.unknown_member("u")
}

test "a finished review with a conflict is refused, whoever gave it" {
  finished = reviews(each("ta", "ab"))
  expect crew_of([], [tam]).validate(Progress { finished }) fails InputError.finished_conflict(_)
}

test "a mistake about a helper explains itself" {
  expect "{HelperError.duplicate_helper("t")}" == "t is listed as a helper twice"
  expect "{HelperError.stand_in_is_member("a")}" == "a is a member, and so can't be a stand-in"
  expect "{HelperError.stand_in_reviewed("t")}" == "t is a stand-in, and so can't be reviewed"
}
