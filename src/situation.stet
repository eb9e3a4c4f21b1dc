// The rules that a rescue has to keep. They're written for a reader and for the prover, and are
// never run. What follows from them is proved in situation_proof.stet.

part situation_proof

import ./counting { count_within, distinct }
import ./helpers { Helpers }
import ./progress { Progress }
import ./round { Review, Round, has_no_duplicates }
import ./workload { given, received }

// All that a rescue is given.
pub spec data Situation { round: Round, progress: Progress, helpers: Helpers }

pub spec fn Situation.has_no_mistake(self) -> Bool {
  @round.is_well_formed() and @helpers.fit(@round) and @helpers.accept(@round, @progress)
}

// Whether these are all the finished reviews, and others that may be asked for.
pub spec fn Situation.allows(self, reviews: [Review]) -> Bool {
  has_no_duplicates(reviews)
    and (every review in @progress.finished { reviews.has(review) })
    and every review in reviews { @progress.finished.has(review) or @may_ask(review, reviews) }
}

pub spec fn Situation.may_ask(self, review: Review, reviews: [Review]) -> Bool {
  @helpers.permit(@round, review)
    and not @progress.involves_dropout(review)
    and given(reviews, review.reviewer) <= @helpers.limit(@round, review.reviewer)
    and received(reviews, review.author) <= @round.reviews_each
}

pub spec fn Situation.stays(self, name: Text) -> Bool {
  @round.members.has(name) and not @progress.dropouts.has(name)
}

pub spec fn Situation.everyone(self) -> [Text] { @helpers.everyone(@round) }

pub spec fn Situation.short_by(self, reviews: [Review], name: Text) -> Int {
  @missing_for(reviews, name, @round.reviews_each)
}

// How many more reviews it would take for an author who stays to have this many.
pub spec fn Situation.missing_for(self, reviews: [Review], name: Text, level: Int) -> Int {
  if @stays(name) { max(level - received(reviews, name), 0) } else { 0 }
}

pub spec fn Situation.excused_by(self, reviews: [Review], name: Text) -> Int {
  if @stays(name) { max(@round.reviews_each - given(reviews, name), 0) } else { 0 }
}

pub spec fn Situation.help_by(self, reviews: [Review], name: Text) -> Int {
  if @helpers.has(name) { max(given(reviews, name) - @helpers.share(@round, name), 0) } else { 0 }
}

pub spec fn Situation.is_complete(self, reviews: [Review]) -> Bool {
  @allows(reviews) and every name in @round.members { @short_by(reviews, name) == 0 }
}

pub spec fn Situation.asks_fairly(self, reviews: [Review]) -> Bool {
  every review in reviews {
    @progress.assigned.has(review)
      or @progress.finished.has(review)
      or @is_fair_to_ask(review, reviews)
  }
}

// Whether its reviewer is at most one ahead of each helper who could have been asked instead.
pub spec fn Situation.is_fair_to_ask(self, review: Review, reviews: [Review]) -> Bool {
  every name: Text {
    if @has_room(reviews, name) and @could_review(reviews, name, review.author) {
      @help_by(reviews, review.reviewer) <= @help_by(reviews, name) + 1
    }
  }
}

pub spec fn Situation.has_room(self, reviews: [Review], name: Text) -> Bool {
  @helpers.has(name)
    and not @progress.dropouts.has(name)
    and given(reviews, name) < @helpers.limit(@round, name)
}

pub spec fn Situation.could_review(self, reviews: [Review], reviewer: Text, author: Text) -> Bool {
  @helpers.permit(@round, Review { reviewer, author })
    and not reviews.has(Review { reviewer, author })
}

pub spec fn Situation.is_best_served_by(self, reviews: [Review]) -> Bool {
  every other: List<Review> {
    if @allows(other) { @is_as_good(reviews, other) }
  }
}

// Whether ours gets authors as many reviews in all, and is no worse by the first aim that differs.
pub spec fn Situation.is_as_good(self, ours: [Review], other: [Review]) -> Bool {
  @missing(ours, @round.reviews_each) <= @missing(other, @round.reviews_each)
    and (every level in 1..=@round.reviews_each {
      if @serves_alike(ours, other, level - 1) { @served(ours, level) >= @served(other, level) }
    })
    and if @serves_alike(ours, other, @round.reviews_each) { @loss(ours) <= @loss(other) }
}

pub spec fn Situation.missing(self, reviews: [Review], level: Int) -> Int {
  @everyone().sum(name => @missing_for(reviews, name, level))
}

// How many authors who stay have at least this many reviews.
pub spec fn Situation.served(self, reviews: [Review], level: Int) -> Int {
  @everyone().count(name => @stays(name) and received(reviews, name) >= level)
}

pub spec fn Situation.serves_alike(self, one: [Review], other: [Review], up_to: Int) -> Bool {
  every level in 1..=up_to { @served(one, level) == @served(other, level) }
}

// The cancellations, the help, its unevenness and the repeats, in the order in which they matter.
pub spec fn Situation.loss(self, reviews: [Review]) -> (Int, Int, Int, Int) {
  (@progress.cancellations(reviews), @help(reviews), @unevenness(reviews), @round.repeats(reviews))
}

pub spec fn Situation.help(self, reviews: [Review]) -> Int {
  @everyone().sum(name => @help_by(reviews, name))
}

// The sum of the squares, which falls whenever a review goes to a helper who was two or more
// behind.
pub spec fn Situation.unevenness(self, reviews: [Review]) -> Int {
  @everyone().sum(name => @help_by(reviews, name) * @help_by(reviews, name))
}
