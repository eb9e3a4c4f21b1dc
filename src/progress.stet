// How far a round has got, and what a repair of it has to keep.

import ./counting { count_in_any_order, distinct }
import ./roster { Roster }
import ./round { InputError, Review, Round, has_no_duplicates }

// A review or a name that's listed twice counts once.
pub data Progress {
  // The latest assignment, with or without the reviews that are finished.
  assigned: List<Review> = [],
  // Every review of this round that's finished.
  finished: List<Review> = [],
  // Everyone who has dropped out so far. They stay among the round's members.
  dropouts: List<Text> = [],
}

pub fn validate(round: Round, roster: Roster, progress: Progress) fails InputError {
  proved require roster.describes(round)
  claim succeeds == progress.fits(round)

  require_members(round, roster, progress)
  for review in progress.finished {
    if not roster.permits(review.reviewer, review.author) { fail :finished_conflict(review) }
  }
}

fn require_members(round: Round, roster: Roster, progress: Progress) fails InputError {
  proved require roster.describes(round)
  claim succeeds == progress.names_only(round.members)

  for name in progress.dropouts { roster.require_member(name) }
  for review in progress.assigned + progress.finished {
    roster.require_member(review.reviewer)
    roster.require_member(review.author)
  }
}

// The finished reviews between those who stay that a repair may leave uncounted.
pub fn Progress.spare_reviews(self, round: Round) -> Set<Review> {
  claim @has_as_spare(round, result)

  dropouts = Set.of(@dropouts)
  finished = Set.of(@finished).keys()
  proof finished_in_any_order(self, finished)
  var given = Map<Text, Int>(), received = Map<Text, Int>()
  for at, review in finished {
    invariant every name: Text {
      (given.get(name) else 0) == @given_among_staying(finished[..at], name)
        and (received.get(name) else 0) == @received_among_staying(finished[..at], name)
    }

    if not involves(review, dropouts) {
      given.increment(review.reviewer)
      received.increment(review.author)
    }
  }

  Set.of(finished.filter(review => {
    most = max(given.get(review.reviewer) else 0, received.get(review.author) else 0)
    most > round.reviews_each and not involves(review, dropouts)
  }))
}

pub fn involves(review: Review, names: Set<Text>) -> Bool {
  names.has(review.reviewer) or names.has(review.author)
}

pub spec fn Progress.has_as_spare(self, round: Round, spare: Set<Review>) -> Bool {
  every review: Review { spare.has(review) == @is_spare(round, review) }
}

// Whether the progress names only members, and none of its finished reviews has a conflict.
pub spec fn Progress.fits(self, round: Round) -> Bool {
  @names_only(round.members) and every review in @finished { round.permits(review) }
}

pub spec fn Progress.names_only(self, members: [Text]) -> Bool {
  (every name in @dropouts { members.has(name) }) and every review in @assigned + @finished {
    members.has(review.reviewer) and members.has(review.author)
  }
}

// Whether it's a finished review between members who stay. Among all those, its reviewer has given
// too many or its author has received too many, so a repair may either count it or not.
pub spec fn Progress.is_spare(self, round: Round, review: Review) -> Bool {
  finished = distinct(@finished)
  @finished.has(review)
    and not @involves_dropout(review)
    and (@given_among_staying(finished, review.reviewer) > round.reviews_each
      or @received_among_staying(finished, review.author) > round.reviews_each)
}

// Whether it's any other finished review between members who stay. Every repair has to count those.
pub spec fn Progress.is_settled(self, round: Round, review: Review) -> Bool {
  @finished.has(review) and not @involves_dropout(review) and not @is_spare(round, review)
}

// How many of these reviews a member gives, leaving out those by or of dropouts.
spec fn Progress.given_among_staying(self, reviews: [Review], name: Text) -> Int {
  reviews.count(review => review.reviewer == name and not @involves_dropout(review))
}

spec fn Progress.received_among_staying(self, reviews: [Review], name: Text) -> Int {
  reviews.count(review => review.author == name and not @involves_dropout(review))
}

pub spec fn Progress.involves_dropout(self, review: Review) -> Bool {
  @dropouts.has(review.reviewer) or @dropouts.has(review.author)
}

// Whether these reviews break no rule about who reviews whom, and have all that are settled.
// A review by or of a dropout may be among them only if it's finished.
pub spec fn Progress.is_respected_by(self, round: Round, reviews: [Review]) -> Bool {
  has_no_duplicates(reviews)
    and (every review in reviews { round.permits(review) })
    and (every review in reviews {
      if @involves_dropout(review) { @finished.has(review) }
    })
    and every review in @finished {
      if @is_settled(round, review) { reviews.has(review) }
    }
}

// Whether they also give everyone who stays their exact numbers.
pub spec fn Progress.is_completed_by(self, round: Round, reviews: [Review]) -> Bool {
  @is_respected_by(round, reviews)
    and every name in round.members { @dropouts.has(name) or round.is_even_for(name, reviews) }
}

// Whether they're an attempt at completing the round, which may fall short. Nobody who stays
// receives too many, and each review of a dropout is made up for by one that a dropout gave.
pub spec fn Progress.is_attempted_by(self, round: Round, reviews: [Review]) -> Bool {
  @is_respected_by(round, reviews)
    and (every name in round.members {
      @dropouts.has(name) or reviews.count(review => review.author == name) <= round.reviews_each
    })
    and reviews.count(review => @dropouts.has(review.author))
      <= reviews.count(review => @dropouts.has(review.reviewer))
}

// What it would lose to count just these reviews, with the gravest loss first.
pub spec fn Progress.loss(self, round: Round, reviews: [Review]) -> (Int, Int, Int, Int) {
  (
    @uncounted(reviews),
    @cancellations(reviews),
    round.repeats(reviews + @finished),
    @additions(reviews),
  )
}

// A review between two dropouts is left out, since it counts toward nobody's numbers.
pub spec fn Progress.uncounted(self, reviews: [Review]) -> Int {
  distinct(@finished).count(review => not reviews.has(review) and not @is_between_dropouts(review))
}

pub spec fn Progress.cancellations(self, reviews: [Review]) -> Int {
  distinct(@assigned).count(review => not reviews.has(review) and not @finished.has(review))
}

pub spec fn Progress.additions(self, reviews: [Review]) -> Int {
  reviews.count(review => not @assigned.has(review) and not @finished.has(review))
}

pub spec fn Progress.is_between_dropouts(self, review: Review) -> Bool {
  @dropouts.has(review.reviewer) and @dropouts.has(review.author)
}

// Whether no way to complete the round loses less than these reviews do.
pub spec fn Progress.is_best_served_by(self, round: Round, reviews: [Review]) -> Bool {
  every other: List<Review> {
    if @is_completed_by(round, other) { @loss(round, reviews) <= @loss(round, other) }
  }
}

// Whether no reviews at all would complete the round.
pub spec fn Progress.is_hopeless(self, round: Round) -> Bool {
  every reviews: List<Review> { not @is_completed_by(round, reviews) }
}

pub spec fn Progress.has_same_work_as(self, other: Progress) -> Bool {
  @finished == other.finished and @dropouts == other.dropouts
}

// What was assigned has no bearing on which reviews complete the round.
pub proof fn Progress.completes_alike(self, other: Progress, round: Round, reviews: [Review]) {
  require other.has_same_work_as(self)
  claim @is_completed_by(round, reviews) == other.is_completed_by(round, reviews)
}

// The settled reviews are always an attempt, so a limit on attempts says something.
pub proof fn settled_is_attempt(round: Round, progress: Progress) {
  require progress.fits(round)
  claim progress.is_attempted_by(round, progress.settled(round))
}

pub spec fn Progress.settled(self, round: Round) -> [Review] {
  distinct(@finished).filter(review => @is_settled(round, review))
}

proof fn finished_in_any_order(progress: Progress, finished: [Review]) {
  require has_no_duplicates(finished)
  require every review: Review { finished.has(review) == progress.finished.has(review) }
  claim every name: Text {
    progress.given_among_staying(finished, name)
        == progress.given_among_staying(distinct(progress.finished), name)
      and progress.received_among_staying(finished, name)
        == progress.received_among_staying(distinct(progress.finished), name)
  } by {
    other = distinct(progress.finished)
    count_in_any_order(
      finished,
      other,
      review => review.reviewer == name and not progress.involves_dropout(review),
    )
    count_in_any_order(
      finished,
      other,
      review => review.author == name and not progress.involves_dropout(review),
    )
  }
}
