// A row of authors that reviewers search from left to right.
//
// Most pairs of members are allowed, so listing them would take quadratic time and memory. A search
// takes authors from a pool instead. It passes over a run of teammates, or of authors who have been
// removed, in one step.

import ./roster { Roster }

// Every author from some place up to `end` is in this team.
type Run { team: Size, end: Size }

type Place {
  author: Size,
  // The run that starts here for each of the author's teams.
  runs: List<Run>,
  // This place itself until it's removed, and then a later one.
  forward: Size,
}

pub type Pool { places: List<Place> }

// Searches are fastest if teammates are next to each other.
pub fn Pool.of(roster: Roster, authors: [Size]) -> Pool {
  var places =
    List.filled_by(authors.size, at => Place { author: authors[at], runs: [], forward: at })
  for at, author in reverse authors {
    places[at].runs = roster.teams(author).map(team => {
      rest = places.get(at + 1)?.runs.first_where(run => run.team == team)
      Run { team, end: rest?.end else (at + 1) }
    })
  }

  Pool { places }
}

// Moves the cursor forward to the first author whom the reviewer may review, and who passes the
// test. The cursor stays on that author.
pub fn Pool.seek(
  edit self,
  edit cursor: Size,
  roster: Roster,
  reviewer: Size,
  is_wanted: fn(Size) -> Bool,
) -> Size? {
  loop {
    cursor = @skip_removed(cursor)
    place = try @places.get(cursor)
    if roster.allows(reviewer, place.author) and is_wanted(place.author) { return place.author }
    cursor += 1
    for run in place.runs {
      if roster.is_in_team(reviewer, run.team) { cursor = max(cursor, run.end) }
    }
  }
}

// Removes the author that a cursor is on, for every reviewer.
pub fn Pool.remove(edit self, cursor: Size) { @places[cursor].forward = cursor + 1 }

// Shortens the way as it goes, as union-find does.
fn Pool.skip_removed(edit self, from: Size) -> Size {
  var at = from
  while at < @places.size and @places[at].forward != at {
    next = @places[at].forward
    if next < @places.size { @places[at].forward = @places[next].forward }
    at = next
  }

  at
}
