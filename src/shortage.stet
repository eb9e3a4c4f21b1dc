// Says why a round can't be assigned, in numbers that a person can check.

part shortage_proof

import ./counting { count_within, same_size }
import ./progress { Progress, has_room_for_finished }
import ./roster { Roster }
import ./round { Review, Round, has_no_repeats }

// Members who have too few eligible partners between them.
pub data Shortage {
  members: List<Text>,
  // How many reviews they have to give in all, including any that are finished.
  needed: Int,
  // The most that they could give, since no author takes more than the requested number.
  available: Int,
}

Shortage is Shown {
  fn text(self) -> Text {
    needed = @needed.with_noun("review", "reviews")
    "{@members.join(", ")} must give {needed}, but can give at most {@available}"
  }
}

// Whether it names members who stay, and no way of choosing reviews lets them give what they owe.
pub spec fn Shortage.is_true_of(self, round: Round, progress: Progress) -> Bool {
  has_no_repeats(@members)
    and (every name in @members { round.members.has(name) and not progress.dropouts.has(name) })
    and @needed == @members.size * round.reviews_each
    and 0 <= @available < @needed
    and every reviews: List<Review> {
      if progress.has_room_for(round, reviews) {
        reviews.count(review => @members.has(review.reviewer)) <= @available
      }
    }
}

// What it takes to judge whether one group of reviewers is short of partners.
type Inquiry {
  group: List<Text>,
  staying: List<Text>,
  dropouts: List<Text>,
  finished: List<Review>,
}

// The reviews that are finished, sorted by how they bear on one group of reviewers.
type Tally {
  // For each author, those from members who stay and aren't in the group.
  from_others: Map<Text, Int> = Map(),
  // For each author, those from dropouts.
  from_dropouts: Map<Text, Int> = Map(),
  // Those that the group gave to dropouts.
  to_dropouts: Int = 0,
}

// Counts afresh what the suspects need and what's open to them, and returns none unless they're
// really short. It's fastest if they're in a random order.
pub fn confirm(round: Round, roster: Roster, progress: Progress, suspects: [Text]) -> Shortage? {
  proved require roster.describes(round) and progress.fits(round)
  claim if result is some(shortage) { shortage.is_true_of(round, progress) }
  claim if result is not none { progress.is_hopeless(round) }

  dropouts = Set.of(progress.dropouts)
  if suspects.any(name => roster.find(name) is none or dropouts.has(name)) { return none }
  group = Set.of(suspects)
  inquiry = Inquiry {
    group: group.keys(),
    staying: round.members.filter(name => not dropouts.has(name)),
    dropouts: progress.dropouts,
    finished: Set.of(progress.finished).keys(),
  }

  needed = group.size * round.reviews_each
  available = count_available(round, roster, inquiry)
  if available >= needed { return none }
  prove inquiry.is_about(round, progress)
  proof capacity_is_not_negative(round, progress, inquiry)
  prove every reviews: List<Review> {
    if progress.has_room_for(round, reviews) { inquiry.given(reviews) <= available }
  } by {
    gives_no_more_than_capacity(round, progress, inquiry, reviews)
  }

  prove every reviews: List<Review> {
    if progress.is_completed_by(round, reviews) { needed <= available }
  } by {
    completion_has_room(round, progress, inquiry, reviews)
    count_even(round, reviews, inquiry.group)
  }

  members = round.members.filter(name => group.has(name))
  proof same_group(inquiry, members)
  Shortage { members, needed, available }
}

// A review of a dropout can count only if one by a dropout does too, and that takes up room at its
// author. So there are two limits: one takes all the group's finished reviews of dropouts as given,
// and the other lends the group all the finished reviews by dropouts.
spec fn Inquiry.capacity(self, round: Round) -> Int {
  min(
    @to_dropouts(@finished) + @staying.sum(author => @direct_limit(round, author)),
    @staying.sum(author => @shared_limit(round, author)),
  )
}

spec fn Inquiry.direct_limit(self, round: Round, author: Text) -> Int {
  min(round.reviews_each - @from_others(@finished, author), partners(round, @group, author))
}

spec fn Inquiry.shared_limit(self, round: Round, author: Text) -> Int {
  min(
    round.reviews_each - @from_others(@finished, author),
    partners(round, @group, author) + @from_dropouts(@finished, author),
  )
}

spec fn Inquiry.from_others(self, reviews: [Review], author: Text) -> Int {
  reviews.count(review => {
    review.author == author
      and not @dropouts.has(review.reviewer)
      and not @group.has(review.reviewer)
  })
}

spec fn Inquiry.from_dropouts(self, reviews: [Review], author: Text) -> Int {
  reviews.count(review => review.author == author and @dropouts.has(review.reviewer))
}

spec fn Inquiry.to_dropouts(self, reviews: [Review]) -> Int {
  reviews.count(review => @group.has(review.reviewer) and @dropouts.has(review.author))
}

spec fn partners(round: Round, reviewers: [Text], author: Text) -> Int {
  reviewers.count(reviewer => round.allows(reviewer, author))
}

fn count_available(round: Round, roster: Roster, inquiry: Inquiry) -> Int {
  proved require roster.describes(round)
  proved require every name in inquiry.group { round.members.has(name) }
  proved require every name in inquiry.staying { round.members.has(name) }
  claim result == inquiry.capacity(round)

  tally = tally_finished(inquiry)
  counts = count_partners(round, roster, inquiry.group, inquiry.staying)
  var direct = 0, shared = 0
  for at, author in inquiry.staying {
    invariant direct == inquiry.staying[..at].sum(name => inquiry.direct_limit(round, name))
    invariant shared == inquiry.staying[..at].sum(name => inquiry.shared_limit(round, name))

    room = round.reviews_each - (tally.from_others.get(author) else 0)
    direct += min(room, counts[at])
    shared += min(room, counts[at] + (tally.from_dropouts.get(author) else 0))
  }

  min(tally.to_dropouts + direct, shared)
}

fn tally_finished(inquiry: Inquiry) -> Tally {
  claim result.counts(inquiry, inquiry.finished)

  group = Set.of(inquiry.group)
  dropouts = Set.of(inquiry.dropouts)
  var tally = Tally {}
  for at, review in inquiry.finished {
    invariant tally.counts(inquiry, inquiry.finished[..at])

    if dropouts.has(review.reviewer) {
      tally.from_dropouts.increment(review.author)
    } else if not group.has(review.reviewer) {
      tally.from_others.increment(review.author)
    }

    if group.has(review.reviewer) and dropouts.has(review.author) { tally.to_dropouts += 1 }
  }

  tally
}

// For each author, how many of the reviewers may review them, up to the number that they take.
fn count_partners(round: Round, roster: Roster, reviewers: [Text], authors: [Text]) -> List<Int> {
  proved require roster.describes(round)
  proved require every name in reviewers { round.members.has(name) }
  proved require every name in authors { round.members.has(name) }
  claim result.size == authors.size
  claim every at, author in authors {
    result[at] == min(round.reviews_each, partners(round, reviewers, author))
  }

  // The usual shortage is a team that's too large. Trying each of its members on every other would
  // take quadratic time, so authors in the same large teams share a list of those outside them.
  var outsiders = Map<List<Size>, List<Text>>(), counts = List<Int>()
  for at, author in authors {
    invariant counts.size == at

    invariant every teams, names in outsiders { names == not_in(round, teams, reviewers) }

    large = teams_of(roster, author).filter(team => 2 * round.teams[team].size > reviewers.size)
    if not outsiders.has(large) { outsiders[large] = outside(round, roster, large, reviewers) }
    proof teammates_are_no_partners(round, large, reviewers, author)
    counts.push(count_up_to(round, roster, outsiders[large], author))
  }

  counts
}

fn teams_of(roster: Roster, name: Str) -> [Size] {
  roster.teams(roster.find(name) else panic("only members are measured"))
}

fn outside(round: Round, roster: Roster, teams: [Size], names: [Text]) -> List<Text> {
  proved require roster.describes(round)
  proved require every name in names { round.members.has(name) }
  claim result == not_in(round, teams, names)

  var found = List<Text>()
  for at, name in names {
    invariant found == not_in(round, teams, names[..at])

    is_teammate = teams_of(roster, name).any(team => teams.has(team))
    prove is_teammate == not is_outside(round, teams, name)
    if not is_teammate { found.push(name) }
  }

  found
}

fn count_up_to(round: Round, roster: Roster, reviewers: [Text], author: Text) -> Int {
  proved require roster.describes(round)
  proved require round.members.has(author) and every name in reviewers { round.members.has(name) }
  claim result == min(round.reviews_each, partners(round, reviewers, author))

  var count = 0
  for at, reviewer in reviewers {
    invariant count == partners(round, reviewers[..at], author) <= round.reviews_each

    if count == round.reviews_each { break }
    if roster.permits(reviewer, author) { count += 1 }
  }

  count
}
