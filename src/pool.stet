// A row of authors that reviewers search from left to right.
//
// Most pairs of members are allowed, so listing them would take quadratic time and memory. A search
// takes authors from a pool instead. It passes over a run of teammates, or of authors who have been
// removed, in one step.

import ./roster { Roster }

type Place {
  author: Size,
  team: Size?,
  // The first place after this one that has another team.
  run_end: Size,
  // This place itself until it's removed, and then a later one.
  forward: Size,
}

pub type Pool { places: List<Place> }

// Searches are fastest if the authors are grouped by their largest teams.
pub fn Pool.of(roster: Roster, authors: [Size]) -> Pool {
  var places = List<Place>()
  for run in authors.chunks_by(author => roster.largest_team(author)) {
    team = roster.largest_team(run[0])
    run_end = places.size + run.size
    for author in run {
      places.push(Place { author, team, run_end, forward: places.size })
    }
  }

  Pool { places }
}

// Moves the cursor forward to the first author whom the reviewer may review, and who passes the
// test. The cursor stays on that author.
pub fn Pool.seek(
  edit self,
  edit cursor: Size,
  roster: Roster,
  reviewer: Size,
  is_wanted: fn(Size) -> Bool,
) -> Size? {
  loop {
    cursor = @skip_removed(cursor)
    place = try @places.get(cursor)
    if place.team is some(team) and roster.is_in_team(reviewer, team) {
      cursor = place.run_end
    } else if roster.allows(reviewer, place.author) and is_wanted(place.author) {
      return place.author
    } else {
      cursor += 1
    }
  }
}

// Removes the author that a cursor is on, for every reviewer.
pub fn Pool.remove(edit self, cursor: Size) { @places[cursor].forward = cursor + 1 }

// Shortens the way as it goes, as union-find does.
fn Pool.skip_removed(edit self, from: Size) -> Size {
  var at = from
  while at < @places.size and @places[at].forward != at {
    next = @places[at].forward
    if next < @places.size { @places[at].forward = @places[next].forward }
    at = next
  }

  at
}
