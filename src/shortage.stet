// Says why a round can't be assigned, in numbers that a person can check.

import ./progress { Progress }
import ./roster { Roster }
import ./round { Review, Round }

// Members who have too few eligible partners between them.
pub data Shortage {
  members: List<Text>,
  // How many reviews they have to give in all, including any that are finished.
  needed: Int,
  // The most that they could give, since no author takes more than the requested number.
  available: Int,
}

Shortage is Shown {
  fn text(self) -> Text {
    needed = @needed.with_noun("review", "reviews")
    "{@members.join(", ")} must give {needed}, but can give at most {@available}"
  }
}

// The reviews that are finished, sorted by how they bear on one group of reviewers.
type Tally {
  // For each author, those from members who stay and aren't in the group.
  from_others: Map<Text, Int> = Map(),
  // For each author, those from dropouts.
  from_dropouts: Map<Text, Int> = Map(),
  // Those that the group gave to dropouts.
  to_dropouts: Int = 0,
}

// Counts afresh what these reviewers need and what's open to them. It's fastest if they're in a
// random order.
pub fn measure(round: Round, roster: Roster, progress: Progress, reviewers: [Text]) -> Shortage {
  group = Set.of(reviewers)
  dropouts = Set.of(progress.dropouts)
  staying = round.members.filter(name => not dropouts.has(name))
  tally = tally_finished(Set.of(progress.finished).keys(), group, dropouts)
  partners = count_partners(round, roster, reviewers, staying)

  // A review of a dropout can count only if one by a dropout does too, and that takes up room at
  // its author. So there are two limits.
  var direct = tally.to_dropouts, shared = 0
  for at, author in staying {
    room = round.reviews_each - (tally.from_others.get(author) else 0)
    direct += min(room, partners[at])
    shared += min(room, partners[at] + (tally.from_dropouts.get(author) else 0))
  }

  Shortage {
    members: staying.filter(name => group.has(name)),
    needed: reviewers.size * round.reviews_each,
    available: min(direct, shared),
  }
}

fn tally_finished(finished: [Review], group: Set<Text>, dropouts: Set<Text>) -> Tally {
  var tally = Tally {}
  for next in finished {
    if dropouts.has(next.reviewer) {
      tally.from_dropouts.increment(next.author)
    } else if not group.has(next.reviewer) {
      tally.from_others.increment(next.author)
    } else if dropouts.has(next.author) {
      tally.to_dropouts += 1
    }
  }

  tally
}

// For each author, how many of the reviewers may review them, up to the number that they take.
fn count_partners(round: Round, roster: Roster, reviewers: [Text], authors: [Text]) -> List<Int> {
  // The usual shortage is a team that's too large. Trying each of its members on every other would
  // take quadratic time, so authors in the same large teams share a list of those outside them.
  var outsiders = Map<List<Size>, List<Text>>(), counts = List<Int>()
  for author in authors {
    large = teams_of(roster, author).filter(team => 2 * round.teams[team].size > reviewers.size)
    if not outsiders.has(large) { outsiders[large] = outside(roster, large, reviewers) }
    counts.push(count_up_to(round, roster, outsiders[large], author))
  }

  counts
}

fn teams_of(roster: Roster, name: Str) -> [Size] {
  roster.teams(roster.find(name) else panic("only members are measured"))
}

fn outside(roster: Roster, teams: [Size], names: [Text]) -> List<Text> {
  names.filter(name => not teams_of(roster, name).any(team => teams.has(team)))
}

fn count_up_to(round: Round, roster: Roster, reviewers: [Text], author: Text) -> Int {
  var count = 0
  for reviewer in reviewers {
    if count == round.reviews_each { break }
    if roster.permits(reviewer, author) { count += 1 }
  }

  count
}
