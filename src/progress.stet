// How far a round has got, and what a repair of it has to keep.

import ./roster { Roster }
import ./round { InputError, Review, Round, has_no_repeats }

// A review or a name that's listed twice counts once.
pub data Progress {
  // The latest assignment, with or without the reviews that are finished.
  assigned: List<Review> = [],
  // Every review of this round that's finished.
  finished: List<Review> = [],
  // Everyone who has dropped out so far. They stay among the round's members.
  dropouts: List<Text> = [],
}

pub fn validate(round: Round, roster: Roster, progress: Progress) fails InputError {
  for name in progress.dropouts { require_member(roster, name) }
  for review in progress.assigned + progress.finished {
    require_member(roster, review.reviewer)
    require_member(roster, review.author)
  }

  dropouts = Set.of(progress.dropouts)
  var given = Map<Text, Int>(), received = Map<Text, Int>()
  for review in Set.of(progress.finished) {
    if not roster.permits(review.reviewer, review.author) { fail :finished_conflict(review) }
    if not dropouts.has(review.reviewer) and not dropouts.has(review.author) {
      count_finished(edit given, review.reviewer, round.reviews_each)
      count_finished(edit received, review.author, round.reviews_each)
    }
  }
}

fn require_member(roster: Roster, name: Str) fails InputError {
  if roster.find(name) is none { fail :unknown_member(name) }
}

fn count_finished(edit counts: Map<Text, Int>, name: Text, most: Size) fails InputError {
  counts.increment(name)
  if counts[name] > most { fail :too_many_finished(name) }
}

pub spec fn Progress.involves_dropout(self, review: Review) -> Bool {
  @dropouts.has(review.reviewer) or @dropouts.has(review.author)
}

// Whether these reviews give everyone who stays their exact numbers, and keep the finished work
// between them. A review by or of a dropout may be among them only if it's finished.
pub spec fn Progress.is_completed_by(self, round: Round, reviews: [Review]) -> Bool {
  has_no_repeats(reviews)
    and (every review in reviews { round.permits(review) })
    and (every review in reviews {
      if @involves_dropout(review) { @finished.has(review) }
    })
    and (every review in @finished { @involves_dropout(review) or reviews.has(review) })
    and every name in round.members { @dropouts.has(name) or round.is_even_for(name, reviews) }
}

// Whether no reviews at all would complete the round.
pub spec fn Progress.is_hopeless(self, round: Round) -> Bool {
  every reviews: List<Review> { not @is_completed_by(round, reviews) }
}
