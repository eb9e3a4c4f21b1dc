// Says why a round can't be assigned, in numbers that a person can check.

part shortage_proof

import ./counting { count_within, same_size }
import ./progress { Progress, settled_is_attempt }
import ./roster { Roster }
import ./round { Review, Round, has_no_duplicates }
import ./row { Row }

// Members who have too few eligible partners between them.
pub data Shortage {
  members: List<Text>,
  // How many reviews they have to give in all, including any that are finished.
  needed: Int,
  // The most that they could give, since no author takes more than the requested number.
  available: Int,
}

Shortage is Shown {
  fn text(self) -> Text {
    needed = @needed.with_noun("review", "reviews")
    "{@members.join(", ")} must give {needed}, but can give at most {@available}"
  }
}

// Whether it names members who stay, and no way of choosing reviews lets them give what they owe.
pub spec fn Shortage.is_true_of(self, round: Round, progress: Progress) -> Bool {
  has_no_duplicates(@members)
    and (every name in @members { round.members.has(name) and not progress.dropouts.has(name) })
    and @needed == @members.size * round.reviews_each
    and 0 <= @available < @needed
    and every reviews: List<Review> {
      if progress.is_attempted_by(round, reviews) {
        reviews.count(review => @members.has(review.reviewer)) <= @available
      }
    }
}

// What it takes to judge whether one group of reviewers is short of partners.
type Inquiry {
  group: List<Text>,
  staying: List<Text>,
  dropouts: List<Text>,
  // Spare reviews are left out. They needn't be counted, so they take up no room.
  finished: List<Review>,
}

// The reviews that are finished, sorted by how they bear on one group of reviewers.
type Tally {
  // For each author, those from members who stay and aren't in the group.
  from_others: Map<Text, Int> = Map(),
  // For each author, those from dropouts.
  from_dropouts: Map<Text, Int> = Map(),
  // Those that the group gave to dropouts.
  to_dropouts: Int = 0,
}

// Counts afresh what the suspects need and what's open to them, and returns none unless they're
// really short.
pub fn confirm(
  round: Round,
  roster: Roster,
  progress: Progress,
  spare: Set<Review>,
  suspects: [Text],
) -> Shortage? {
  proved require roster.describes(round) and progress.fits(round)
  proved require progress.has_as_spare(round, spare)
  claim if result is some(shortage) { shortage.is_true_of(round, progress) }
  claim if result is not none { progress.is_hopeless(round) }

  dropouts = Set.of(progress.dropouts)
  if suspects.any(name => roster.find(name) is none or dropouts.has(name)) { return none }
  group = Set.of(suspects)
  inquiry = Inquiry {
    group: group.keys(),
    staying: round.members.filter(name => not dropouts.has(name)),
    dropouts: progress.dropouts,
    finished: without_spare(progress.finished, spare),
  }

  needed = group.size * round.reviews_each
  available = count_available(round, roster, inquiry)
  if available >= needed { return none }
  prove inquiry.is_about(round, progress)
  proof capacity_is_not_negative(round, progress, inquiry)
  prove every reviews: List<Review> {
    if progress.is_attempted_by(round, reviews) { inquiry.given_by_group(reviews) <= available }
  } by {
    gives_no_more_than_capacity(round, progress, inquiry, reviews)
  }

  prove every reviews: List<Review> {
    if progress.is_completed_by(round, reviews) { needed <= available }
  } by {
    completion_is_attempt(round, progress, inquiry, reviews)
    count_even(round, reviews, inquiry.group)
  }

  members = round.members.filter(name => group.has(name))
  proof same_group(inquiry, members)
  Shortage { members, needed, available }
}

fn without_spare(finished: [Review], spare: Set<Review>) -> List<Review> {
  claim has_no_duplicates(result)
  claim every review: Review {
    result.has(review) == (finished.has(review) and not spare.has(review))
  }

  Set.of(finished).keys().filter(review => not spare.has(review))
}

// A review of a dropout can count only if one by a dropout does too, and that takes up room at its
// author. So there are two limits: one takes all the group's finished reviews of dropouts as given,
// and the other lends the group all the finished reviews by dropouts.
spec fn Inquiry.capacity(self, round: Round) -> Int {
  min(
    @to_dropouts(@finished) + @staying.sum(author => @direct_limit(round, author)),
    @staying.sum(author => @shared_limit(round, author)),
  )
}

spec fn Inquiry.direct_limit(self, round: Round, author: Text) -> Int {
  min(round.reviews_each - @from_others(@finished, author), partners(round, @group, author))
}

spec fn Inquiry.shared_limit(self, round: Round, author: Text) -> Int {
  min(
    round.reviews_each - @from_others(@finished, author),
    partners(round, @group, author) + @from_dropouts(@finished, author),
  )
}

spec fn Inquiry.from_others(self, reviews: [Review], author: Text) -> Int {
  reviews.count(review => {
    review.author == author
      and not @dropouts.has(review.reviewer)
      and not @group.has(review.reviewer)
  })
}

spec fn Inquiry.from_dropouts(self, reviews: [Review], author: Text) -> Int {
  reviews.count(review => review.author == author and @dropouts.has(review.reviewer))
}

spec fn Inquiry.to_dropouts(self, reviews: [Review]) -> Int {
  reviews.count(review => @group.has(review.reviewer) and @dropouts.has(review.author))
}

spec fn partners(round: Round, reviewers: [Text], author: Text) -> Int {
  reviewers.count(reviewer => round.allows(reviewer, author))
}

fn count_available(round: Round, roster: Roster, inquiry: Inquiry) -> Int {
  proved require roster.describes(round)
  proved require every name in inquiry.group { round.members.has(name) }
  proved require every name in inquiry.staying { round.members.has(name) }
  claim result == inquiry.capacity(round)

  tally = tally_finished(inquiry)
  counts = count_partners(round, roster, inquiry.group, inquiry.staying)
  var direct = 0, shared = 0
  for at, author in inquiry.staying {
    invariant direct == inquiry.staying[..at].sum(name => inquiry.direct_limit(round, name))
    invariant shared == inquiry.staying[..at].sum(name => inquiry.shared_limit(round, name))

    room = round.reviews_each - (tally.from_others.get(author) else 0)
    direct += min(room, counts[at])
    shared += min(room, counts[at] + (tally.from_dropouts.get(author) else 0))
  }

  min(tally.to_dropouts + direct, shared)
}

fn tally_finished(inquiry: Inquiry) -> Tally {
  claim result.counts(inquiry, inquiry.finished)

  group = Set.of(inquiry.group)
  dropouts = Set.of(inquiry.dropouts)
  var tally = Tally {}
  for at, review in inquiry.finished {
    invariant tally.counts(inquiry, inquiry.finished[..at])

    if dropouts.has(review.reviewer) {
      tally.from_dropouts.increment(review.author)
    } else if not group.has(review.reviewer) {
      tally.from_others.increment(review.author)
    }

    if group.has(review.reviewer) and dropouts.has(review.author) { tally.to_dropouts += 1 }
  }

  tally
}

// For each author, how many of the reviewers may review them, up to the number that they take.
fn count_partners(round: Round, roster: Roster, reviewers: [Text], authors: [Text]) -> List<Int> {
  proved require roster.describes(round)
  proved require every name in reviewers { round.members.has(name) }
  proved require every name in authors { round.members.has(name) }
  claim result.size == authors.size
  claim every at, author in authors {
    result[at] == min(round.reviews_each, partners(round, reviewers, author))
  }

  // The usual shortage is a team that's too large, and trying each of its members on every other
  // would take quadratic time. Conflicts go both ways, so an author can walk a row of reviewers.
  numbers = reviewers.map(name => number_of(roster, name))
  row = Row.of(roster, roster.grouped_by_team(numbers))
  prove every author: Size {
    if author < roster.size() {
      numbered_partners(round, row.authors, author)
        == partners(round, reviewers, round.members[author])
    }
  } by {
    same_partners(round, reviewers, numbers, row.authors, author)
  }

  authors.map(author => count_up_to(round, roster, row, number_of(roster, author)))
}

fn number_of(roster: Roster, name: Str) -> Size {
  roster.find(name) else panic("only members are measured")
}

fn count_up_to(round: Round, roster: Roster, row: Row, author: Size) -> Int {
  proved require roster.describes(round) and row.has_true_runs(roster)
  proved require author < roster.size()
  proved require every reviewer in row.authors { reviewer < roster.size() }
  claim result == min(round.reviews_each, numbered_partners(round, row.authors, author))

  var count = 0, at: Size = 0
  while count < round.reviews_each and row.authors.get(at) is some(reviewer) {
    invariant count == numbered_partners(round, row.authors[..at], author) <= round.reviews_each

    if roster.allows(reviewer, author) { count += 1 }
    at = row.next_place(roster, author, at)
  }

  count
}
