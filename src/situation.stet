// The rules that a rescue has to keep. They're written for a reader and for the prover, and are
// never run.

import ./counting { count_within, distinct }
import ./helpers { Helpers }
import ./progress { Progress }
import ./round { Review, Round, has_no_duplicates }
import ./workload { given, received }

// All that a rescue is given.
pub spec data Situation { round: Round, progress: Progress, helpers: Helpers }

pub spec fn Situation.has_no_mistake(self) -> Bool {
  @round.is_well_formed() and @helpers.fit(@round) and @helpers.accept(@round, @progress)
}

// Whether these are all the finished reviews, and others that may be asked for.
pub spec fn Situation.allows(self, reviews: [Review]) -> Bool {
  has_no_duplicates(reviews)
    and (every review in @progress.finished { reviews.has(review) })
    and every review in reviews { @progress.finished.has(review) or @may_ask(review, reviews) }
}

pub spec fn Situation.may_ask(self, review: Review, reviews: [Review]) -> Bool {
  @helpers.permit(@round, review)
    and not @progress.involves_dropout(review)
    and given(reviews, review.reviewer) <= @helpers.limit(@round, review.reviewer)
    and received(reviews, review.author) <= @round.reviews_each
}

pub spec fn Situation.stays(self, name: Text) -> Bool {
  @round.members.has(name) and not @progress.dropouts.has(name)
}

pub spec fn Situation.everyone(self) -> [Text] { @helpers.everyone(@round) }

pub spec fn Situation.short_by(self, reviews: [Review], name: Text) -> Int {
  @missing_for(reviews, name, @round.reviews_each)
}

// How many more reviews it would take for an author who stays to have this many.
pub spec fn Situation.missing_for(self, reviews: [Review], name: Text, level: Int) -> Int {
  if @stays(name) { max(level - received(reviews, name), 0) } else { 0 }
}

pub spec fn Situation.excused_by(self, reviews: [Review], name: Text) -> Int {
  if @stays(name) { max(@round.reviews_each - given(reviews, name), 0) } else { 0 }
}

pub spec fn Situation.help_by(self, reviews: [Review], name: Text) -> Int {
  if @helpers.has(name) { max(given(reviews, name) - @helpers.share(@round, name), 0) } else { 0 }
}

pub spec fn Situation.is_complete(self, reviews: [Review]) -> Bool {
  @allows(reviews) and every name in @round.members { @short_by(reviews, name) == 0 }
}

pub spec fn Situation.asks_fairly(self, reviews: [Review]) -> Bool {
  every review in reviews {
    @progress.assigned.has(review)
      or @progress.finished.has(review)
      or @is_fair_to_ask(review, reviews)
  }
}

// Whether its reviewer is at most one ahead of each helper who could have been asked instead.
pub spec fn Situation.is_fair_to_ask(self, review: Review, reviews: [Review]) -> Bool {
  every name: Text {
    if @has_room(reviews, name) and @could_review(reviews, name, review.author) {
      @help_by(reviews, review.reviewer) <= @help_by(reviews, name) + 1
    }
  }
}

pub spec fn Situation.has_room(self, reviews: [Review], name: Text) -> Bool {
  @helpers.has(name)
    and not @progress.dropouts.has(name)
    and given(reviews, name) < @helpers.limit(@round, name)
}

pub spec fn Situation.could_review(self, reviews: [Review], reviewer: Text, author: Text) -> Bool {
  @helpers.permit(@round, Review { reviewer, author })
    and not reviews.has(Review { reviewer, author })
}

pub spec fn Situation.is_best_served_by(self, reviews: [Review]) -> Bool {
  every other: List<Review> {
    if @allows(other) { @is_as_good(reviews, other) }
  }
}

// Whether ours gets authors as many reviews in all, and is no worse by the first aim that differs.
pub spec fn Situation.is_as_good(self, ours: [Review], other: [Review]) -> Bool {
  @missing(ours, @round.reviews_each) <= @missing(other, @round.reviews_each)
    and (every level in 1..=@round.reviews_each {
      if @serves_alike(ours, other, level - 1) { @served(ours, level) >= @served(other, level) }
    })
    and if @serves_alike(ours, other, @round.reviews_each) { @loss(ours) <= @loss(other) }
}

pub spec fn Situation.missing(self, reviews: [Review], level: Int) -> Int {
  @everyone().sum(name => @missing_for(reviews, name, level))
}

// How many authors who stay have at least this many reviews.
pub spec fn Situation.served(self, reviews: [Review], level: Int) -> Int {
  @everyone().count(name => @stays(name) and received(reviews, name) >= level)
}

pub spec fn Situation.serves_alike(self, one: [Review], other: [Review], up_to: Int) -> Bool {
  every level in 1..=up_to { @served(one, level) == @served(other, level) }
}

// The cancellations, the help, its unevenness and the repeats, in the order in which they matter.
pub spec fn Situation.loss(self, reviews: [Review]) -> (Int, Int, Int, Int) {
  (@progress.cancellations(reviews), @help(reviews), @unevenness(reviews), @round.repeats(reviews))
}

pub spec fn Situation.help(self, reviews: [Review]) -> Int {
  @everyone().sum(name => @help_by(reviews, name))
}

// The sum of the squares, which falls whenever a review goes to a helper who was two or more
// behind.
pub spec fn Situation.unevenness(self, reviews: [Review]) -> Int {
  @everyone().sum(name => @help_by(reviews, name) * @help_by(reviews, name))
}

// Each level adds one missing review for every author who hasn't reached it.
pub proof fn Situation.count_level(self, reviews: [Review], level: Int) {
  claim @missing(reviews, level) + @served(reviews, level)
    == @missing(reviews, level - 1) + @everyone().count(name => @stays(name))
}

pub proof fn Situation.misses_alike(self, one: [Review], other: [Review], level: Int) {
  require level >= 0, @serves_alike(one, other, level)
  claim @missing(one, level) == @missing(other, level)

  if level > 0 {
    @misses_alike(one, other, level - 1)
    @count_level(one, level)
    @count_level(other, level)
  }
}

// Everyone has their finished reviews, and has more only within their limits.
pub proof fn Situation.keeps_numbers(self, reviews: [Review], name: Text) {
  require @allows(reviews)

  spec finished = distinct(@progress.finished)

  claim given(reviews, name) == given(finished, name)
    or (not @progress.dropouts.has(name)
      and given(finished, name) < given(reviews, name) <= @helpers.limit(@round, name))
  claim received(reviews, name) == received(finished, name)
    or (@stays(name) and received(finished, name) < received(reviews, name) <= @round.reviews_each)

  count_within(finished, reviews, review => review.reviewer == name)
  count_within(finished, reviews, review => review.author == name)
  if (every review in reviews { review.reviewer != name or finished.has(review) }) {
    count_within(reviews, finished, review => review.reviewer == name)
  }

  if (every review in reviews { review.author != name or finished.has(review) }) {
    count_within(reviews, finished, review => review.author == name)
  }
}

// An assignment that leaves nobody short serves the authors as well as any, and cancels nothing.
pub proof fn Situation.keeps_complete_assignment(self, best: List<Review>) {
  spec assigned = @progress.assigned

  require @allows(best), @is_best_served_by(best), @is_complete(assigned)

  claim every review in assigned { best.has(review) }

  @beats(best, assigned)
  prove @missing(assigned, @round.reviews_each) == 0
  prove every name in @everyone() { @short_by(best, name) == 0 }
  prove @serves_alike(best, assigned, @round.reviews_each)
  prove @progress.cancellations(assigned) == 0
  @keeps_assigned(best)
}

// Whether the later one has these reviews as assigned, and is otherwise the same.
pub spec fn Situation.leads_to(self, reviews: [Review], later: Situation) -> Bool {
  later.round == @round
    and later.helpers == @helpers
    and later.progress.assigned == reviews
    and later.progress.has_same_work_as(@progress)
}

// A second rescue can keep all of the first, so it cancels nothing. And the first left no more
// missing than it does, so it adds nothing.
pub proof fn Situation.is_final(self, first: List<Review>, later: Situation, again: List<Review>) {
  require @allows(first), @is_best_served_by(first), @leads_to(first, later)
  require later.allows(again), later.is_best_served_by(again)
  claim every review: Review { again.has(review) == first.has(review) }

  prove @allows(again) and later.allows(first)

  @beats(first, again)
  later.beats(again, first)

  @both_serve_alike(first, later, again, @round.reviews_each)
  prove later.progress.cancellations(first) == 0
  prove later.progress.cancellations(again) == 0
  later.keeps_assigned(again)
  prove every review in again { first.has(review) } by { @adds_nothing(first, again, review) }
}

proof fn Situation.beats(self, best: List<Review>, other: List<Review>) {
  require @is_best_served_by(best), @allows(other)
  claim @is_as_good(best, other)
}

proof fn Situation.keeps_assigned(self, reviews: [Review]) {
  require @allows(reviews), @progress.cancellations(reviews) == 0
  claim every review in @progress.assigned { reviews.has(review) }
}

proof fn Situation.both_serve_alike(
  self,
  first: [Review],
  later: Situation,
  again: [Review],
  level: Int,
) {
  require @leads_to(first, later), level <= @round.reviews_each
  require @is_as_good(first, again), later.is_as_good(again, first)
  claim @serves_alike(first, again, level) and later.serves_alike(again, first, level)

  if level > 0 {
    @both_serve_alike(first, later, again, level - 1)
    prove later.served(first, level) == @served(first, level)
    prove later.served(again, level) == @served(again, level)
  }
}

proof fn Situation.adds_nothing(self, first: [Review], again: [Review], added: Review) {
  require @allows(first), @allows(again), every review in first { again.has(review) }
  require @missing(first, @round.reviews_each) <= @missing(again, @round.reviews_each)
  require again.has(added)
  claim first.has(added)

  if not first.has(added) {
    prove every name in @everyone() { @short_by(again, name) <= @short_by(first, name) } by {
      count_within(first, again, review => review.author == name)
    }

    count_within(first + [added], again, review => review.author == added.author)
    prove @everyone().has(added.author)
      and @short_by(again, added.author) < @short_by(first, added.author)
  }
}
