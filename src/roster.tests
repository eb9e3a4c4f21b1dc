const people: List<Text> = ["ann", "bo", "cy", "di"]

fn partners(roster: Roster, reviewer: Size) -> List<Text> {
  people.filter(name => roster.allows(reviewer, roster.find(name) else panic("not a member")))
}

test "a member may review anyone else" {
  expect partners(Roster.of(Round { members: people, reviews_each: 1 }), 1) == ["ann", "cy", "di"]
}

test "a member of two teams may review neither, though those teams may review each other" {
  teams: List<List<Text>> = [["ann", "bo"], ["bo", "cy"], []]
  roster = Roster.of(Round { members: people, reviews_each: 1, teams })
  expect partners(roster, 1) == ["di"]
  expect partners(roster, 0) == ["cy", "di"]
}

test "a forbidden pair goes both ways" {
  roster = Roster.of(Round { members: people, reviews_each: 1, forbidden: [("ann", "di")] })
  expect partners(roster, 0) == ["bo", "cy"]
  expect partners(roster, 3) == ["bo", "cy"]
}

test "a name that's listed twice or misspelled is refused" {
  round = Round { members: people, reviews_each: 1 }
  expect Roster.of(Round { ..round, members: ["bo", "cy", "bo"] }) fails :duplicate_member("bo")
  expect Roster.of(Round { ..round, teams: [["bo", "Ann"]] }) fails :unknown_member("Ann")
  expect Roster.of(Round { ..round, forbidden: [("Ann", "bo")] }) fails :unknown_member("Ann")
  expect Roster.of(Round { ..round, forbidden: [("bo", "Ann")] }) fails :unknown_member("Ann")
}

test "outsiders are counted among the given authors, and not among all the members" {
  teams: List<List<Text>> = [["ann", "bo", "cy"], ["cy", "di"]]
  roster = Roster.of(Round { members: people, reviews_each: 1, teams })
  expect roster.count_outsiders([2, 3]) == [1, 1, 0, 0]
}
