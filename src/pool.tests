import ./round { Round }
import ./shorthand { names }

type Member = Int where 0 <= it < 6
type Step = seek(Member) | remove_next(Member)

test "a pool finds what a plain scan finds" (authors: List<Member>, steps: List<Step>) {
  teams = [names("abc"), names("cd")]
  roster = Roster.of(Round { members: names("abcdef"), reviews_each: 1, teams })
  unwanted = 5
  var pool = Pool.of(roster, authors.map(author => Size(author)))
  var cursors = List.filled(6, Size(0)), is_removed = List.filled(authors.size, false)
  for step in steps {
    reviewer = match step {
      :seek(member) | :remove_next(member) => member
    }

    expected = List.filled_by(authors.size, at => at).first_where(at => {
      not is_removed[at] and authors[at] != unwanted and roster.allows(reviewer, authors[at])
    })

    found = pool.seek(edit cursors[reviewer], roster, reviewer, author => author != unwanted)
    expect found == expected.map(at => authors[at])
    if step is :remove_next(_) and expected is some(at) {
      expect cursors[reviewer] == at
      pool.remove(at)
      is_removed[at] = true
    }
  }
}
