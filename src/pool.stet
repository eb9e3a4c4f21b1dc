// A row of authors that reviewers search from left to right.
//
// Most pairs of members are allowed, so listing them would take quadratic time and memory. A search
// takes authors from a pool instead. It passes over a run of teammates, or of authors who have been
// removed, in one step.

import ./roster { Roster }
import ./row { Row }

pub type Pool {
  row: Row,
  // For each place, that place itself until it's removed, and then a later one.
  forward: List<Size>,
}

// Searches are fastest if teammates are next to each other.
pub fn Pool.of(roster: Roster, take authors: List<Size>) -> Pool {
  Pool { forward: List.filled_by(authors.size, at => Size(at)), row: Row.of(roster, authors) }
}

// Moves the cursor forward to the first author whom the reviewer may review, and who passes the
// test. The cursor stays on that author.
pub fn Pool.seek(
  edit self,
  edit cursor: Size,
  roster: Roster,
  reviewer: Size,
  is_wanted: fn(Size) -> Bool,
) -> Size? {
  loop {
    cursor = @skip_removed(cursor)
    author = try @row.authors.get(cursor)
    if roster.allows(reviewer, author) and is_wanted(author) { return author }
    cursor = @row.next_place(roster, reviewer, cursor)
  }
}

// Removes the author that a cursor is on, for every reviewer.
pub fn Pool.remove(edit self, cursor: Size) { @forward[cursor] = cursor + 1 }

// Shortens the way as it goes, as union-find does.
fn Pool.skip_removed(edit self, from: Size) -> Size {
  var at = from
  while at < @forward.size and @forward[at] != at {
    next = @forward[at]
    if next < @forward.size { @forward[at] = @forward[next] }
    at = next
  }

  at
}
