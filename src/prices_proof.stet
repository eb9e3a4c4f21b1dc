// Why prices rule out every better assignment. This is the duality of linear programs, for each of
// a cost's parts.

part of prices

pub proof fn justified_is_best(
  round: Round,
  progress: Progress,
  prices: Prices,
  reviews: [Review],
) {
  require has_no_duplicates(round.members), progress.is_completed_by(round, reviews)
  require prices.justify(round, progress, reviews)
  claim progress.is_best_served_by(round, reviews)

  prove every other: List<Review> {
    if progress.is_completed_by(round, other) {
      progress.loss(round, reviews) <= progress.loss(round, other)
    }
  } by {
    Market { round, progress, prices }.loses_no_more(reviews, other)
  }
}

pub spec data Market { round: Round, progress: Progress, prices: Prices }

pub spec fn Market.cost(self, aim: Aim, review: Review) -> Int {
  if is_open(@round, @progress, review) { cost_of(@round, @progress, review).part(aim) } else { 0 }
}

pub spec fn Market.price(self, prices: [Cost], aim: Aim, name: Text) -> Int {
  if @round.members.find(name) is some(member) and member < prices.size {
    prices[member].part(aim)
  } else {
    0
  }
}

pub spec fn Market.slack(self, aim: Aim, review: Review) -> Int {
  @cost(aim, review)
    + @price(@prices.as_author, aim, review.author)
    - @price(@prices.as_reviewer, aim, review.reviewer)
}

pub spec fn Market.total_cost(self, aim: Aim, reviews: [Review]) -> Int {
  reviews.sum(review => @cost(aim, review))
}

spec fn Market.total_slack(self, aim: Aim, reviews: [Review]) -> Int {
  reviews.sum(review => @slack(aim, review))
}

pub spec fn Market.slack_of(self, review: Review) -> Parts { by_aim(aim => @slack(aim, review)) }

spec fn Market.compares(self, ours: [Review], other: [Review]) -> Bool {
  has_no_duplicates(@round.members)
    and @progress.is_completed_by(@round, ours)
    and @progress.is_completed_by(@round, other)
    and @prices.justify(@round, @progress, ours)
}

proof fn Market.loses_no_more(self, ours: [Review], other: [Review]) {
  require @compares(ours, other)
  claim @progress.loss(@round, ours) <= @progress.loss(@round, other)

  @cost_is_loss(ours)
  @cost_is_loss(other)
  @differences_have_signs(ours, other)
  trade_gains_nothing(ours, other, (aim, review) => @slack(aim, review))
  @cost_differs_by_slack(ours, other)
  @additions_follow_costs(ours)
  @additions_follow_costs(other)
}

// Where the two differ, the reviews agree with their slack.
proof fn Market.differences_have_signs(self, ours: [Review], other: [Review]) {
  require @compares(ours, other)
  claim every review in without(ours, other) { @slack_of(review) <= zero() } by {
    @has_sign(ours, review)
  }

  claim every review in without(other, ours) { @slack_of(review) >= zero() } by {
    @has_sign(ours, review)
  }
}

// The check went by the members' numbers, and the proofs go by their names. A rescue's prices speak
// only of the reviews that could be asked for.
pub proof fn Market.has_sign(self, ours: [Review], review: Review) {
  require @round.permits(review)
  claim if (@prices.justify(@round, @progress, ours) and is_open(@round, @progress, review))
      or (@prices.justify_unfinished(@round, @progress, ours)
        and could_be_asked(@round, @progress, review)) {
    if ours.has(review) { @slack_of(review) <= zero() } else { @slack_of(review) >= zero() }
  }

  claim if @prices.are_for(@round, @progress) and @progress.is_between_dropouts(review) {
    @slack_of(review) == zero()
  }

  if @round.members.find(review.reviewer) is some(reviewer)
      and @round.members.find(review.author) is some(author) {
    pair = Pair { reviewer, author }
    prove pair.is_in(@round) and pair.review(@round) == review
  }
}

// The prices cancel, and so do the reviews that both have.
proof fn Market.cost_differs_by_slack(self, ours: [Review], other: [Review]) {
  require @compares(ours, other)
  claim every aim: Aim {
    @total_cost(aim, other) - @total_cost(aim, ours)
      == excess(ours, other, review => @slack(aim, review))
  } by {
    // Both have the same numbers, so the prices add as much to each.
    @slack_adds_prices(aim, ours)
    @slack_adds_prices(aim, other)
    sum_differs(ours, other, review => @slack(aim, review))
  }
}

spec fn Market.total_price(self, prices: [Cost], aim: Aim) -> Int {
  @round.members.sum(name => @price(prices, aim, name) * @round.reviews_each)
}

proof fn Market.slack_adds_prices(self, aim: Aim, reviews: [Review]) {
  require has_no_duplicates(@round.members), @progress.is_completed_by(@round, reviews)
  require @prices.are_for(@round, @progress)
  claim @total_slack(aim, reviews)
    == @total_cost(aim, reviews)
      + @total_price(@prices.as_author, aim)
      - @total_price(@prices.as_reviewer, aim)

  sum_of_even(
    reviews,
    review => review.author,
    @round.members,
    name => @price(@prices.as_author, aim, name),
    @round.reviews_each,
  )
  sum_of_even(
    reviews,
    review => review.reviewer,
    @round.members,
    name => @price(@prices.as_reviewer, aim, name),
    @round.reviews_each,
  )
}

// An assignment's loss is its cost, plus an amount that's the same for all.
pub proof fn Market.cost_is_loss(self, reviews: [Review]) {
  require @progress.is_respected_by(@round, reviews)
  claim @progress.uncounted(reviews)
    == @progress.uncounted(@progress.settled(@round)) + @total_cost(:lost, reviews)
  claim @progress.cancellations(reviews)
    == @progress.cancellations([]) + @total_cost(:canceled, reviews)
  claim @round.repeats(reviews + @progress.finished)
    == @round.repeats(@progress.finished) + @total_cost(:repeats, reviews)
  claim @total_cost(:help, reviews) == 0

  @extra_cost_is_loss(reviews)
  @canceled_cost_is_loss(reviews)
  @repeats_cost_is_loss(reviews)
}

proof fn Market.extra_cost_is_loss(self, reviews: [Review]) {
  require @progress.is_respected_by(@round, reviews)
  claim @progress.uncounted(reviews)
    == @progress.uncounted(@progress.settled(@round)) + @total_cost(:lost, reviews)

  finished = distinct(@progress.finished)
  sum_shared(finished, reviews, review => @cost(:lost, review))
  filter_sum(finished, review => reviews.has(review), review => @cost(:lost, review))
  prove @total_cost(:lost, reviews)
    == finished.sum(review => if reviews.has(review) { @cost(:lost, review) } else { 0 })
  prove every review in finished {
    @progress.settled(@round).has(review) == @progress.is_settled(@round, review)
  }

  count_changes_by(
    finished,
    review => not reviews.has(review) and not @progress.is_between_dropouts(review),
    review => not @progress.settled(@round).has(review)
      and not @progress.is_between_dropouts(review),
    review => if reviews.has(review) { @cost(:lost, review) } else { 0 },
  )
}

proof fn Market.canceled_cost_is_loss(self, reviews: [Review]) {
  require @progress.is_respected_by(@round, reviews)
  claim @progress.cancellations(reviews)
    == @progress.cancellations([]) + @total_cost(:canceled, reviews)

  assigned = distinct(@progress.assigned)
  sum_shared(assigned, reviews, review => @cost(:canceled, review))
  filter_sum(assigned, review => reviews.has(review), review => @cost(:canceled, review))
  prove @total_cost(:canceled, reviews)
    == assigned.sum(review => if reviews.has(review) { @cost(:canceled, review) } else { 0 })

  // Without this, the proof takes a long search.
  count_changes_by(
    assigned,
    review => not reviews.has(review) and not @progress.finished.has(review),
    review => not @progress.finished.has(review),
    review => if reviews.has(review) { @cost(:canceled, review) } else { 0 },
  )
}

proof fn Market.repeats_cost_is_loss(self, reviews: [Review]) {
  require @progress.is_respected_by(@round, reviews)
  claim @round.repeats(reviews + @progress.finished)
    == @round.repeats(@progress.finished) + @total_cost(:repeats, reviews)

  sum_by_key(
    @round.earlier,
    review => review,
    reviews,
    review => Int(not @progress.finished.has(review)),
  )
}

// Each review has two ends, and those who stay have the same number of ends in every assignment. So
// the reviews that are added are whatever the others leave over.
proof fn Market.additions_follow_costs(self, reviews: [Review]) {
  require has_no_duplicates(@round.members), @progress.is_completed_by(@round, reviews)
  claim 2 * @progress.additions(reviews)
    == 2 * @round.members.sum(name => @stays(name) * @round.reviews_each)
      - 2 * distinct(@progress.finished).count(review => @progress.is_settled(@round, review))
      + 2 * @total_cost(:canceled, reviews)
      + @total_cost(:lost, reviews)
      + @total_cost(:spare, reviews)

  @count_ends(reviews)
  sum_of_even(
    reviews,
    review => review.reviewer,
    @round.members,
    name => @stays(name),
    @round.reviews_each,
  )
  sum_of_even(
    reviews,
    review => review.author,
    @round.members,
    name => @stays(name),
    @round.reviews_each,
  )
  count_within(
    reviews,
    distinct(@progress.finished),
    review => @progress.is_settled(@round, review),
  )
  count_within(
    distinct(@progress.finished),
    reviews,
    review => @progress.is_settled(@round, review),
  )
}

spec fn Market.stays(self, name: Text) -> Int { Int(not @progress.dropouts.has(name)) }

proof fn Market.count_ends(self, reviews: [Review]) {
  require every review in reviews {
    @round.permits(review)
      and (@progress.finished.has(review) or not @progress.involves_dropout(review))
  }

  claim reviews.sum(review => @stays(review.reviewer))
      + reviews.sum(review => @stays(review.author))
    == 2 * @progress.additions(reviews)
      + 2 * reviews.count(review => @progress.is_settled(@round, review))
      - 2 * @total_cost(:canceled, reviews)
      - @total_cost(:lost, reviews)
      - @total_cost(:spare, reviews)

  if reviews.size > 0 { @count_ends(reviews[..reviews.size - 1]) }
}
