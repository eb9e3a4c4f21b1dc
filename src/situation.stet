// The rules that a rescue has to keep. They're written for a reader and for the prover, and are
// never run.

import ./helpers { Helpers }
import ./progress { Progress }
import ./round { Review, Round, has_no_repeats }
import ./workload { given, received }

// All that a rescue is given.
pub spec data Situation { round: Round, progress: Progress, helpers: Helpers }

pub spec fn Situation.has_no_mistake(self) -> Bool {
  @round.is_well_formed() and @helpers.fit(@round) and @helpers.accept(@round, @progress)
}

// Whether these are all the finished reviews, and others that may be asked for.
pub spec fn Situation.allows(self, reviews: [Review]) -> Bool {
  has_no_repeats(reviews)
    and (every review in @progress.finished { reviews.has(review) })
    and every review in reviews { @progress.finished.has(review) or @may_ask(review, reviews) }
}

pub spec fn Situation.may_ask(self, review: Review, reviews: [Review]) -> Bool {
  @helpers.permit(@round, review)
    and not @progress.involves_dropout(review)
    and given(reviews, review.reviewer) <= @helpers.limit(@round, review.reviewer)
    and received(reviews, review.author) <= @round.reviews_each
}

pub spec fn Situation.stays(self, name: Text) -> Bool {
  @round.members.has(name) and not @progress.dropouts.has(name)
}

pub spec fn Situation.short_by(self, reviews: [Review], name: Text) -> Int {
  if @stays(name) { max(@round.reviews_each - received(reviews, name), 0) } else { 0 }
}

pub spec fn Situation.excused_by(self, reviews: [Review], name: Text) -> Int {
  if @stays(name) { max(@round.reviews_each - given(reviews, name), 0) } else { 0 }
}

pub spec fn Situation.help_by(self, reviews: [Review], name: Text) -> Int {
  if @helpers.has(name) { max(given(reviews, name) - @helpers.share(@round, name), 0) } else { 0 }
}
