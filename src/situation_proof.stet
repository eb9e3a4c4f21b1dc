// What follows from a rescue's rules, whichever search found the reviews.

part of situation

// Each level adds one missing review for every author who hasn't reached it.
pub proof fn Situation.count_level(self, reviews: [Review], level: Int) {
  claim @missing(reviews, level) + @served(reviews, level)
    == @missing(reviews, level - 1) + @everyone().count(name => @stays(name))
}

pub proof fn Situation.misses_alike(self, one: [Review], other: [Review], level: Int) {
  require level >= 0, @serves_alike(one, other, level)
  claim @missing(one, level) == @missing(other, level)

  if level > 0 {
    @misses_alike(one, other, level - 1)
    @count_level(one, level)
    @count_level(other, level)
  }
}

// Everyone has their finished reviews, and has more only within their limits.
pub proof fn Situation.keeps_numbers(self, reviews: [Review], name: Text) {
  require @allows(reviews)

  spec finished = distinct(@progress.finished)

  claim given(reviews, name) == given(finished, name)
    or (not @progress.dropouts.has(name)
      and given(finished, name) < given(reviews, name) <= @helpers.limit(@round, name))
  claim received(reviews, name) == received(finished, name)
    or (@stays(name) and received(finished, name) < received(reviews, name) <= @round.reviews_each)

  count_within(finished, reviews, review => review.reviewer == name)
  count_within(finished, reviews, review => review.author == name)
  if (every review in reviews { review.reviewer != name or finished.has(review) }) {
    count_within(reviews, finished, review => review.reviewer == name)
  }

  if (every review in reviews { review.author != name or finished.has(review) }) {
    count_within(reviews, finished, review => review.author == name)
  }
}

// An assignment that leaves nobody short serves the authors as well as any, and cancels nothing.
pub proof fn Situation.keeps_complete_assignment(self, best: List<Review>) {
  spec assigned = @progress.assigned

  require @allows(best), @is_best_served_by(best), @is_complete(assigned)

  claim every review in assigned { best.has(review) }

  @beats(best, assigned)
  prove @missing(assigned, @round.reviews_each) == 0
  prove every name in @everyone() { @short_by(best, name) == 0 }
  prove @serves_alike(best, assigned, @round.reviews_each)
  prove @progress.cancellations(assigned) == 0
  @keeps_assigned(best)
}

// Whether the later one has these reviews as assigned, and is otherwise the same.
pub spec fn Situation.leads_to(self, reviews: [Review], later: Situation) -> Bool {
  later.round == @round
    and later.helpers == @helpers
    and later.progress.assigned == reviews
    and later.progress.has_same_work_as(@progress)
}

// A second rescue can keep all of the first, so it cancels nothing. And the first left no more
// missing than it does, so it adds nothing.
pub proof fn Situation.is_final(self, first: List<Review>, later: Situation, again: List<Review>) {
  require @allows(first), @is_best_served_by(first), @leads_to(first, later)
  require later.allows(again), later.is_best_served_by(again)
  claim every review: Review { again.has(review) == first.has(review) }

  prove @allows(again) and later.allows(first)

  @beats(first, again)
  later.beats(again, first)

  @both_serve_alike(first, later, again, @round.reviews_each)
  prove later.progress.cancellations(first) == 0
  prove later.progress.cancellations(again) == 0
  later.keeps_assigned(again)
  prove every review in again { first.has(review) } by { @adds_nothing(first, again, review) }
}

proof fn Situation.beats(self, best: List<Review>, other: List<Review>) {
  require @is_best_served_by(best), @allows(other)
  claim @is_as_good(best, other)
}

proof fn Situation.keeps_assigned(self, reviews: [Review]) {
  require @allows(reviews), @progress.cancellations(reviews) == 0
  claim every review in @progress.assigned { reviews.has(review) }
}

proof fn Situation.both_serve_alike(
  self,
  first: [Review],
  later: Situation,
  again: [Review],
  level: Int,
) {
  require @leads_to(first, later), level <= @round.reviews_each
  require @is_as_good(first, again), later.is_as_good(again, first)
  claim @serves_alike(first, again, level) and later.serves_alike(again, first, level)

  if level > 0 {
    @both_serve_alike(first, later, again, level - 1)
    prove later.served(first, level) == @served(first, level)
    prove later.served(again, level) == @served(again, level)
  }
}

proof fn Situation.adds_nothing(self, first: [Review], again: [Review], added: Review) {
  require @allows(first), @allows(again), every review in first { again.has(review) }
  require @missing(first, @round.reviews_each) <= @missing(again, @round.reviews_each)
  require again.has(added)
  claim first.has(added)

  if not first.has(added) {
    prove every name in @everyone() { @short_by(again, name) <= @short_by(first, name) } by {
      count_within(first, again, review => review.author == name)
    }

    count_within(first + [added], again, review => review.author == added.author)
    prove @everyone().has(added.author)
      and @short_by(again, added.author) < @short_by(first, added.author)
  }
}
