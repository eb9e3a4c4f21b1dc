// How far a round has got, and what a repair of it has to keep.

import ./round { Review, Round, has_no_repeats }

// A review or a name that's listed twice counts once.
pub data Progress {
  // The latest assignment, with or without the reviews that are finished.
  assigned: List<Review> = [],
  // Every review of this round that's finished.
  finished: List<Review> = [],
  // Everyone who has dropped out so far. They stay among the round's members.
  dropouts: List<Text> = [],
}

pub spec fn Progress.involves_dropout(self, review: Review) -> Bool {
  @dropouts.has(review.reviewer) or @dropouts.has(review.author)
}

// Whether these reviews give everyone who stays their exact numbers, and keep the finished work
// between them. A review by or of a dropout may be among them only if it's finished.
pub spec fn Progress.is_completed_by(self, round: Round, reviews: [Review]) -> Bool {
  has_no_repeats(reviews)
    and (every review in reviews { round.permits(review) })
    and (every review in reviews {
      if @involves_dropout(review) { @finished.has(review) }
    })
    and (every review in @finished { @involves_dropout(review) or reviews.has(review) })
    and every name in round.members { @dropouts.has(name) or round.is_even_for(name, reviews) }
}
