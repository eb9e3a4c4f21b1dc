import ./round { Round }
import ./shorthand { names }

test "each team's run ends at the first author who isn't in it" {
  teams = [names("abc"), names("bcd")]
  roster = Roster.of(Round { members: names("abcde"), reviews_each: 1, teams })
  ends = Row.of(roster, [0, 1, 2, 3, 4]).runs.map(runs => runs.map(run => run.end))
  expect ends == [[3], [3, 4], [3, 4], [4], []]
}

test "a reviewer passes over the longest run of their own teammates" {
  teams = [names("abc"), names("bcd")]
  roster = Roster.of(Round { members: names("abcde"), reviews_each: 1, teams })
  row = Row.of(roster, [0, 1, 2, 3, 4])
  expect [0, 2, 4].map(reviewer => row.next_place(roster, reviewer, 1)) == [3, 4, 2]
}
