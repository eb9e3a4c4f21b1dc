// A row of authors that a reviewer walks from left to right, passing over a run of teammates in one
// step. Otherwise a large team would take quadratic time.

import ./roster { Roster }

// Every author from some place up to `end` is in this team.
type Run { team: Size, end: Size }

pub type Row {
  pub readonly authors: List<Size>,
  // For each place, the run that starts there for each of its author's teams, in their order.
  runs: List<List<Run>>,
}

// Walks are shortest if teammates are next to each other.
pub fn Row.of(roster: Roster, take authors: List<Size>) -> Row {
  claim result.authors == old authors and result.has_true_runs(roster)

  var runs = List.filled(authors.size, List<Run>())
  for at, author in reverse authors {
    var here = List<Run>()
    for team in roster.teams(author) {
      rest = if runs.get(at + 1) is some(next) { find_run(next, team) } else { none }
      here.push(Run { team, end: rest?.end else (at + 1) })
    }

    runs[at] = here
  }

  Row { authors, runs }
}

// The place that a reviewer should look at after this one.
pub fn Row.next_place(self, roster: Roster, reviewer: Size, at: Size) -> Size {
  // Only the reviewer's teammates are passed over.
  claim result > at
  claim if @has_true_runs(roster) {
    result <= @authors.size
      and every place in at + 1..result { roster.are_teammates(reviewer, @authors[place]) }
  }

  var next: Size = at + 1
  for team in roster.fewer_teams(reviewer, @authors[at]) {
    if find_run(@runs[at], team) is some(run) and roster.is_in_team(reviewer, team) {
      next = max(next, run.end)
    }
  }

  next
}

fn find_run(runs: [Run], team: Size) -> Run? {
  run = try runs.get(runs.partition_point(each => each.team < team))
  if run.team == team { run } else { none }
}

pub spec fn Row.has_true_runs(self, roster: Roster) -> Bool {
  @runs.size == @authors.size and every place in 0..@runs.size {
    every run in @runs[place] { run.is_true(roster, @authors, place) }
  }
}

spec fn Run.is_true(self, roster: Roster, authors: [Size], start: Int) -> Bool {
  0 <= start and @end <= authors.size and every place in start..@end {
    authors[place] < roster.size() and roster.is_in_team(authors[place], @team)
  }
}
