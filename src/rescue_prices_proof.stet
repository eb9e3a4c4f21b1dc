// Why prices rule out every better rescue. It's the duality of prices_proof.stet, used three times.
// The prices' first part shows that no other rescue leaves fewer reviews missing, up to any level.
// Flattened prices show that one that serves the authors alike has no fewer cancellations, or as
// many and no less help. All the parts together then settle the unevenness and the repeats.

part of rescue_prices

pub proof fn justified_is_best(
  situation: Situation,
  widened: Round,
  prices: Prices,
  reviews: [Review],
) {
  require situation.has_no_mistake(), widens(widened, situation.round, situation.helpers)
  require situation.allows(reviews), justify(prices, situation, widened, reviews)
  claim situation.is_best_served_by(reviews)

  prove every other: List<Review> {
    if situation.allows(other) { situation.is_as_good(reviews, other) }
  } by {
    market = Market { round: widened, progress: situation.progress, prices }
    Contest { situation, market, ours: reviews, other }.is_won()
  }
}

// A new review has no more slack than one that a helper could give instead. So its reviewer's price
// is no lower than the helper's, and prices fall as help rises.
pub proof fn justified_is_fair(
  situation: Situation,
  widened: Round,
  prices: Prices,
  reviews: [Review],
) {
  require situation.has_no_mistake(), widens(widened, situation.round, situation.helpers)
  require situation.allows(reviews), justify(prices, situation, widened, reviews)
  claim situation.asks_fairly(reviews)

  prove every review in reviews {
    situation.progress.assigned.has(review)
      or situation.progress.finished.has(review)
      or situation.is_fair_to_ask(review, reviews)
  } by {
    market = Market { round: widened, progress: situation.progress, prices }
    Contest { situation, market, ours: reviews, other: reviews }.asks_fairly(review)
  }
}

// Our rescue, set against another.
spec data Contest { situation: Situation, market: Market, ours: [Review], other: [Review] }

// Whether both keep the rules, and the prices justify ours.
spec fn Contest.is_valid(self) -> Bool {
  @situation.has_no_mistake()
    and widens(@market.round, @situation.round, @situation.helpers)
    and @market.progress == @situation.progress
    and @situation.allows(@ours)
    and @situation.allows(@other)
    and justify(@market.prices, @situation, @market.round, @ours)
}

spec fn Contest.names(self) -> [Text] { @market.round.members }

spec fn Contest.as_reviewer(self, aim: Aim, name: Text) -> Int {
  @market.price(@market.prices.as_reviewer, aim, name)
}

spec fn Contest.as_author(self, aim: Aim, name: Text) -> Int {
  @market.price(@market.prices.as_author, aim, name)
}

spec fn Contest.more_given(self, name: Text) -> Int { given(@other, name) - given(@ours, name) }

spec fn Contest.more_received(self, name: Text) -> Int {
  received(@other, name) - received(@ours, name)
}

proof fn Contest.is_won(self) {
  require @is_valid()
  claim @situation.is_as_good(@ours, @other)

  each = @situation.round.reviews_each
  prove every level in 0..=each {
    @situation.missing(@ours, level) <= @situation.missing(@other, level)
  } by {
    @misses_no_more(level)
  }

  prove every level in 1..=each {
    if @situation.serves_alike(@ours, @other, level - 1) {
      @situation.served(@ours, level) >= @situation.served(@other, level)
    }
  } by {
    @situation.misses_alike(@ours, @other, level - 1)
    @situation.count_level(@ours, level)
    @situation.count_level(@other, level)
  }

  prove if @situation.serves_alike(@ours, @other, each) {
    @situation.loss(@ours) <= @situation.loss(@other)
  } by {
    @weighs_alike(each)
    @loses_no_more()
  }
}

// Where the two differ, it's in reviews that could be asked for, and that agree with their slack.
proof fn Contest.differences_have_signs(self) {
  require @is_valid()
  claim every review in without(@ours, @other) {
    could_be_asked(@market.round, @market.progress, review) and @market.slack_of(review) <= zero()
  } by {
    @market.has_sign(@ours, review)
  }

  claim every review in without(@other, @ours) {
    could_be_asked(@market.round, @market.progress, review) and @market.slack_of(review) >= zero()
  } by {
    @market.has_sign(@ours, review)
  }
}

proof fn Contest.asks_fairly(self, review: Review) {
  require @is_valid(), @ours.has(review)
  claim if not @market.progress.assigned.has(review) and not @market.progress.finished.has(review) {
    @situation.is_fair_to_ask(review, @ours)
  } by {
    prove every name: Text {
      if @situation.has_room(@ours, name) and @situation.could_review(@ours, name, review.author) {
        @situation.help_by(@ours, review.reviewer) <= @situation.help_by(@ours, name) + 1
      }
    } by {
      @is_at_most_one_ahead(review, name)
    }
  }
}

proof fn Contest.is_at_most_one_ahead(self, review: Review, name: Text) {
  require @is_valid(), @ours.has(review)
  require not @market.progress.assigned.has(review), not @market.progress.finished.has(review)
  require @situation.has_room(@ours, name), @situation.could_review(@ours, name, review.author)
  claim @situation.help_by(@ours, review.reviewer) <= @situation.help_by(@ours, name) + 1

  @market.has_sign(@ours, review)
  @market.has_sign(@ours, Review { reviewer: name, author: review.author })
  finished = distinct(@market.progress.finished)
  count_within(finished + [review], @ours, each => each.reviewer == review.reviewer)

  // The reviewer could give one fewer, and the helper one more, so both their prices are bounded.
  prove given(finished, review.reviewer) < given(@ours, review.reviewer)
  @reviewer_price_suits(review.reviewer)
  @reviewer_price_suits(name)
}

proof fn Contest.reviewer_price_suits(self, name: Text) {
  require @is_valid(), @names().has(name), not @market.progress.dropouts.has(name)
  claim is_reviewer_price(@situation, @ours, name, by_aim(aim => @as_reviewer(aim, name)))
}

// What's known of someone's prices, if the other rescue gives them other numbers.
proof fn Contest.prices_suit(self, name: Text) {
  require @is_valid(), @names().has(name)

  spec each = @situation.round.reviews_each
  spec share = @situation.helpers.share(@situation.round, name)
  spec as_reviewer = by_aim(aim => @as_reviewer(aim, name))
  spec as_author = by_aim(aim => @as_author(aim, name))

  claim if @more_given(name) > 0 {
    as_reviewer >= only(:help, -max(given(@ours, name) + 1 - share, 0))
  }

  claim if @more_given(name) < 0 {
    as_reviewer <= only(:help, -max(given(@ours, name) - share, 0))
  }

  claim if @more_given(name) != 0 and not @situation.helpers.has(name) {
    max(given(@ours, name), given(@other, name)) <= share
  }

  claim if @more_received(name) > 0 { as_author <= only(:lost, received(@ours, name) - each) }
  claim if @more_received(name) < 0 { as_author >= only(:lost, received(@ours, name) - each - 1) }
  claim if @more_received(name) != 0 {
    @situation.stays(name) and max(received(@ours, name), received(@other, name)) <= each
  }

  @situation.keeps_numbers(@ours, name)
  @situation.keeps_numbers(@other, name)
  if @names().find(name) is some(person) {
    // The check went by the person's number, and the proof goes by their name.
    prove as_reviewer == @market.prices.as_reviewer[person].parts()
    prove as_author == @market.prices.as_author[person].parts()
  }
}

// How much more of a weight the other rescue has, in the reviews where the two differ.
spec fn Contest.more(self, weight: fn(Review) -> Int) -> Int { excess(@ours, @other, weight) }

proof fn Contest.more_splits(
  self,
  both: fn(Review) -> Int,
  one: fn(Review) -> Int,
  other: fn(Review) -> Int,
) {
  require every review: Review { both(review) == one(review) + other(review) }
  claim @more(both) == @more(one) + @more(other)

  // An excess is one sum less another, and each of them splits.
  sum_splits(without(@other, @ours), both, one, other)
  sum_splits(without(@ours, @other), both, one, other)
}

// Adding up prices review by review is the same as adding them up person by person.
proof fn Contest.prices_add_up(self, as_reviewer: fn(Text) -> Int, as_author: fn(Text) -> Int) {
  require @is_valid()
  claim @more(review => as_author(review.author) - as_reviewer(review.reviewer))
    == @names().sum(name => as_author(name) * @more_received(name))
      - @names().sum(name => as_reviewer(name) * @more_given(name))

  @authors_add_up(as_author)
  @reviewers_add_up(as_reviewer)
}

proof fn Contest.authors_add_up(self, price: fn(Text) -> Int) {
  require @is_valid()
  claim @more(review => price(review.author))
    == @names().sum(name => price(name) * @more_received(name))

  sum_differs(@ours, @other, review => price(review.author))
  sum_differs_by_key(
    @ours,
    @other,
    review => review.author,
    @names(),
    price,
    name => @more_received(name),
  )
}

proof fn Contest.reviewers_add_up(self, price: fn(Text) -> Int) {
  require @is_valid()
  claim @more(review => price(review.reviewer))
    == @names().sum(name => price(name) * @more_given(name))

  sum_differs(@ours, @other, review => price(review.reviewer))
  sum_differs_by_key(
    @ours,
    @other,
    review => review.reviewer,
    @names(),
    price,
    name => @more_given(name),
  )
}

// Marks a price that's low enough to be that of an author who hasn't got beyond this level.
spec fn Contest.mark(self, price: Int, level: Int) -> Int {
  Int(price < level - @situation.round.reviews_each)
}

// The marks are prices too, for a rescue whose only aim is to fill this level and those below it.
proof fn Contest.misses_no_more(self, level: Int) {
  require @is_valid(), 0 <= level <= @situation.round.reviews_each
  claim @situation.missing(@ours, level) <= @situation.missing(@other, level)

  @prices_add_up(
    name => @mark(@as_reviewer(:lost, name), level),
    name => @mark(@as_author(:lost, name), level),
  )
  @marks_have_signs(level)
  prove every name in @names() {
    @mark(@as_reviewer(:lost, name), level) * @more_given(name) <= 0
      and @more_missing(name, level) + @mark(@as_author(:lost, name), level) * @more_received(name)
        >= 0
  } by {
    @prices_suit(name)
  }

  prove @names().sum(name => @mark(@as_reviewer(:lost, name), level) * @more_given(name)) <= 0
  prove @names().sum(
    name => @more_missing(name, level)
      + @mark(@as_author(:lost, name), level) * @more_received(name)
  ) >= 0
  sum_splits(
    @names(),
    name => @more_missing(name, level)
      + @mark(@as_author(:lost, name), level) * @more_received(name),
    name => @more_missing(name, level),
    name => @mark(@as_author(:lost, name), level) * @more_received(name),
  )
  @missing_adds_up(level)
}

proof fn Contest.marks_have_signs(self, level: Int) {
  require @is_valid()
  claim @more(
    review => @mark(@as_author(:lost, review.author), level)
      - @mark(@as_reviewer(:lost, review.reviewer), level)
  ) <= 0

  // No review that could be asked for costs anything in `lost`, so there its slack is just prices.
  @differences_have_signs()
  prove every review in without(@ours, @other) {
    @as_author(:lost, review.author) <= @as_reviewer(:lost, review.reviewer)
  }

  prove every review in without(@other, @ours) {
    @as_author(:lost, review.author) >= @as_reviewer(:lost, review.reviewer)
  }
}

spec fn Contest.more_missing(self, name: Text, level: Int) -> Int {
  @situation.missing_for(@other, name, level) - @situation.missing_for(@ours, name, level)
}

proof fn Contest.missing_adds_up(self, level: Int) {
  require @names() == @situation.everyone()
  claim @names().sum(name => @more_missing(name, level))
    == @situation.missing(@other, level) - @situation.missing(@ours, level)
}

// What the search charges an author with this many reviews: 1 for the first that they lack of this
// level, 2 for the second, and so on.
spec fn weight(count: Int, level: Int) -> Int {
  if level <= 0 { 0 } else { weight(count, level - 1) + max(level - count, 0) }
}

proof fn weight_falls(count: Int, level: Int) {
  require count >= 0
  claim weight(count, level) - weight(count + 1, level) == max(level - count, 0)

  if level > 0 { weight_falls(count, level - 1) }
}

// Each further review is worth less than the one before.
proof fn weight_is_convex(low: Int, high: Int, level: Int) {
  require 0 <= low <= high <= level
  claim (high - low) * (level - high + 1)
    <= weight(low, level) - weight(high, level)
    <= (high - low) * (level - low)

  if low < high {
    weight_is_convex(low, high - 1, level)
    weight_falls(high - 1, level)
  }
}

// What the search charges a helper: 1 for their first review of help, 2 for the second, and so on.
spec fn charge(help: Int) -> Int {
  claim if help >= 0 { 2 * result == help * help + help }

  if help <= 0 { 0 } else { charge(help - 1) + help }
}

// Each further review costs more than the one before. These counts are beyond the reviewer's share.
proof fn charge_is_convex(low: Int, high: Int) {
  require low <= high
  decreases high - low
  claim (high - low) * max(low + 1, 0)
    <= charge(max(high, 0)) - charge(max(low, 0))
    <= (high - low) * max(high, 0)

  if low < high { charge_is_convex(low, high - 1) }
}

spec fn Contest.more_help_by(self, name: Text) -> Int {
  @situation.help_by(@other, name) - @situation.help_by(@ours, name)
}

spec fn Contest.more_weight(self, name: Text, level: Int) -> Int {
  if @situation.stays(name) {
    weight(received(@other, name), level) - weight(received(@ours, name), level)
  } else {
    0
  }
}

proof fn Contest.weighs_alike(self, level: Int) {
  require @names() == @situation.everyone(), @situation.serves_alike(@ours, @other, level)
  claim @names().sum(name => @more_weight(name, level)) == 0

  if level > 0 {
    @weighs_alike(level - 1)
    @situation.misses_alike(@ours, @other, level)
    @missing_adds_up(level)
    sum_splits(
      @names(),
      name => @more_weight(name, level),
      name => @more_weight(name, level - 1),
      name => @more_missing(name, level),
    )
  }
}

// What the other rescue's numbers cost one person.
spec fn Contest.author_cost(self, aim: Aim, name: Text) -> Int {
  if aim == :lost { @more_weight(name, @situation.round.reviews_each) } else { 0 }
}

spec fn Contest.reviewer_cost(self, aim: Aim, name: Text) -> Int {
  if aim == :help {
    charge(@situation.help_by(@other, name)) - charge(@situation.help_by(@ours, name))
  } else {
    0
  }
}

// The same, beyond what their prices account for.
spec fn Contest.author_slack(self, aim: Aim, name: Text) -> Int {
  @author_cost(aim, name) - @as_author(aim, name) * @more_received(name)
}

spec fn Contest.reviewer_slack(self, aim: Aim, name: Text) -> Int {
  @reviewer_cost(aim, name) + @as_reviewer(aim, name) * @more_given(name)
}

proof fn Contest.author_gains_nothing(self, name: Text) {
  require @is_valid(), @names().has(name)
  claim by_aim(aim => @author_slack(aim, name)) >= zero()

  @prices_suit(name)
  (ours, other, each) =
    (received(@ours, name), received(@other, name), @situation.round.reviews_each)
  if ours != other {
    weight_is_convex(min(ours, other), max(ours, other), each)
    scale(aim => @as_author(aim, name), :lost, ours - each - Int(other < ours), ours - other)
  }
}

proof fn Contest.reviewer_gains_nothing(self, name: Text) {
  require @is_valid(), @names().has(name)
  claim by_aim(aim => @reviewer_slack(aim, name)) >= zero()

  @prices_suit(name)
  (ours, other) = (given(@ours, name), given(@other, name))
  share = @situation.helpers.share(@situation.round, name)
  if ours != other {
    charge_is_convex(min(ours, other) - share, max(ours, other) - share)
    scale(
      aim => @as_reviewer(aim, name),
      :help,
      -max(ours + Int(other > ours) - share, 0),
      other - ours,
    )
  }
}

proof fn scale(price: fn(Aim) -> Int, bounded: Aim, bound: Int, times: Int) {
  require (times > 0 and by_aim(price) >= only(bounded, bound))
    or (times < 0 and by_aim(price) <= only(bounded, bound))
  claim by_aim(aim => price(aim) * times) >= only(bounded, bound * times)
}

// If the other rescue gains nothing by any one review or person, it gains nothing in all.
proof fn Contest.slacks_add_up(
  self,
  of_review: fn(Aim, Review) -> Int,
  of_author: fn(Aim, Text) -> Int,
  of_reviewer: fn(Aim, Text) -> Int,
) {
  require every review in without(@ours, @other) { by_aim(aim => of_review(aim, review)) <= zero() }
  require every review in without(@other, @ours) { by_aim(aim => of_review(aim, review)) >= zero() }
  require every name in @names() { by_aim(aim => of_author(aim, name)) >= zero() }
  require every name in @names() { by_aim(aim => of_reviewer(aim, name)) >= zero() }
  claim by_aim(aim => {
    @more(review => of_review(aim, review))
      + @names().sum(name => of_author(aim, name))
      + @names().sum(name => of_reviewer(aim, name))
  }) >= zero()

  trade_gains_nothing(@ours, @other, of_review)
  signs_add_up(@names(), of_author)
  signs_add_up(@names(), of_reviewer)
}

// How much more the other rescue costs in all.
spec fn Contest.more_cost(self, aim: Aim) -> Int {
  @more(review => @market.cost(aim, review))
    + @names().sum(name => @author_cost(aim, name))
    + @names().sum(name => @reviewer_cost(aim, name))
}

spec fn Contest.more_slack(self, aim: Aim) -> Int {
  @more(review => @market.slack(aim, review))
    + @names().sum(name => @author_slack(aim, name))
    + @names().sum(name => @reviewer_slack(aim, name))
}

proof fn Contest.cost_differs_by_slack(self, aim: Aim) {
  require @is_valid()
  claim @more_cost(aim) == @more_slack(aim)

  @prices_add_up(name => @as_reviewer(aim, name), name => @as_author(aim, name))
  @more_splits(
    review => @market.slack(aim, review),
    review => @market.cost(aim, review),
    review => @as_author(aim, review.author) - @as_reviewer(aim, review.reviewer),
  )
  sum_splits(
    @names(),
    name => @author_cost(aim, name),
    name => @author_slack(aim, name),
    name => @as_author(aim, name) * @more_received(name),
  )
  sum_splits(
    @names(),
    name => @reviewer_slack(aim, name),
    name => @reviewer_cost(aim, name),
    name => @as_reviewer(aim, name) * @more_given(name),
  )
}

proof fn Contest.costs_no_more(self) {
  require @is_valid()
  claim by_aim(aim => @more_cost(aim)) >= zero()

  prove every aim: Aim { @more_cost(aim) == @more_slack(aim) } by { @cost_differs_by_slack(aim) }

  @has_no_more_slack()
}

proof fn Contest.has_no_more_slack(self) {
  require @is_valid()
  claim by_aim(aim => @more_slack(aim)) >= zero()

  @differences_have_signs()
  prove every name in @names() { by_aim(aim => @author_slack(aim, name)) >= zero() } by {
    @author_gains_nothing(name)
  }

  prove every name in @names() { by_aim(aim => @reviewer_slack(aim, name)) >= zero() } by {
    @reviewer_gains_nothing(name)
  }

  @slacks_add_up(
    (aim, review) => @market.slack(aim, review),
    (aim, name) => @author_slack(aim, name),
    (aim, name) => @reviewer_slack(aim, name),
  )
}

// Flattened prices are those of a rescue in which all help costs 1, and repeats cost nothing. They
// keep the first two parts, and of the third only whether it's negative.
spec fn flat(price: Int) -> Int { -Int(price < 0) }

// One part of a slack at those prices, given that part of the real slack.
spec fn flattened(aim: Aim, real: Int, flat_help: Int) -> Int {
  match aim {
    :lost | :canceled => real
    :help => flat_help
    :repeats | :spare => 0
  }
}

spec fn Contest.flat_slack(self, aim: Aim, review: Review) -> Int {
  help = flat(@as_author(:help, review.author)) - flat(@as_reviewer(:help, review.reviewer))
  flattened(aim, @market.slack(aim, review), help)
}

spec fn Contest.flat_author_slack(self, aim: Aim, name: Text) -> Int {
  flattened(aim, @author_slack(aim, name), -flat(@as_author(:help, name)) * @more_received(name))
}

spec fn Contest.flat_reviewer_slack(self, aim: Aim, name: Text) -> Int {
  help = @more_help_by(name) + flat(@as_reviewer(:help, name)) * @more_given(name)
  flattened(aim, @reviewer_slack(aim, name), help)
}

spec fn Contest.more_flat_slack(self, aim: Aim) -> Int {
  @more(review => @flat_slack(aim, review))
    + @names().sum(name => @flat_author_slack(aim, name))
    + @names().sum(name => @flat_reviewer_slack(aim, name))
}

proof fn Contest.flat_author_gains_nothing(self, name: Text) {
  require @is_valid(), @names().has(name)
  claim by_aim(aim => @flat_author_slack(aim, name)) >= zero()

  @author_gains_nothing(name)
}

proof fn Contest.flat_reviewer_gains_nothing(self, name: Text) {
  require @is_valid(), @names().has(name)
  claim by_aim(aim => @flat_reviewer_slack(aim, name)) >= zero()

  @prices_suit(name)
}

proof fn Contest.has_no_more_flat_slack(self) {
  require @is_valid()
  claim by_aim(aim => @more_flat_slack(aim)) >= zero()

  @differences_have_signs()
  prove every name in @names() { by_aim(aim => @flat_author_slack(aim, name)) >= zero() } by {
    @flat_author_gains_nothing(name)
  }

  prove every name in @names() { by_aim(aim => @flat_reviewer_slack(aim, name)) >= zero() } by {
    @flat_reviewer_gains_nothing(name)
  }

  @slacks_add_up(
    (aim, review) => @flat_slack(aim, review),
    (aim, name) => @flat_author_slack(aim, name),
    (aim, name) => @flat_reviewer_slack(aim, name),
  )
}

proof fn Contest.help_differs_by_flat_slack(self) {
  require @is_valid()
  claim @situation.help(@other) - @situation.help(@ours) == @more_flat_slack(:help)

  @prices_add_up(name => flat(@as_reviewer(:help, name)), name => flat(@as_author(:help, name)))
  prove @more(review => @flat_slack(:help, review))
    == @names().sum(name => flat(@as_author(:help, name)) * @more_received(name))
      - @names().sum(name => flat(@as_reviewer(:help, name)) * @more_given(name))
  prove @names().sum(name => @more_help_by(name))
    == @situation.help(@other) - @situation.help(@ours)
  prove @names().sum(name => @flat_author_slack(:help, name))
    == -@names().sum(name => flat(@as_author(:help, name)) * @more_received(name))
  sum_splits(
    @names(),
    name => @flat_reviewer_slack(:help, name),
    name => @more_help_by(name),
    name => flat(@as_reviewer(:help, name)) * @more_given(name),
  )
}

proof fn Contest.cost_differs_by_flat_slack(self, aim: Aim) {
  require @is_valid(), aim is :lost | :canceled
  claim @more_cost(aim) == @more_flat_slack(aim)

  @cost_differs_by_slack(aim)
}

proof fn Contest.helps_no_more(self) {
  require @is_valid()
  claim (@more_cost(:lost), @more_cost(:canceled), @situation.help(@other) - @situation.help(@ours))
    >= (0, 0, 0)

  @has_no_more_flat_slack()

  // The first three parts of that slack are the three differences.
  @cost_differs_by_flat_slack(:lost)
  @cost_differs_by_flat_slack(:canceled)
  @help_differs_by_flat_slack()
}

proof fn Contest.loses_no_more(self) {
  require @is_valid(), @names().sum(name => @more_weight(name, @situation.round.reviews_each)) == 0
  claim @situation.loss(@ours) <= @situation.loss(@other)

  @costs_no_more()
  @helps_no_more()
  @more_lost()
  @more_canceled()
  @more_help()
  @more_repeats()
}

proof fn Contest.more_lost(self) {
  require @is_valid()
  claim @more_cost(:lost) == @names().sum(name => @more_weight(name, @situation.round.reviews_each))

  @differences_have_signs()
  prove @more(review => @market.cost(:lost, review)) == 0
}

proof fn Contest.more_canceled(self) {
  require @is_valid()
  claim @more_cost(:canceled)
    == @situation.progress.cancellations(@other) - @situation.progress.cancellations(@ours)

  @cost_is_loss(@ours)
  @cost_is_loss(@other)
  sum_differs(@ours, @other, review => @market.cost(:canceled, review))
}

proof fn Contest.more_help(self) {
  require @is_valid()
  claim 2 * @more_cost(:help)
    == @situation.help(@other)
      - @situation.help(@ours)
      + @situation.unevenness(@other)
      - @situation.unevenness(@ours)

  prove @more(review => @market.cost(:help, review)) == 0

  charges_add_up(@names(), name => @situation.help_by(@ours, name))
  charges_add_up(@names(), name => @situation.help_by(@other, name))
  sum_splits(
    @names(),
    name => charge(@situation.help_by(@other, name)),
    name => charge(@situation.help_by(@ours, name)),
    name => @reviewer_cost(:help, name),
  )
}

proof fn charges_add_up(names: [Text], help: fn(Text) -> Int) {
  require every name in names { help(name) >= 0 }
  claim 2 * names.sum(name => charge(help(name)))
    == names.sum(help) + names.sum(name => help(name) * help(name))

  if names.size > 0 { charges_add_up(names[..names.size - 1], help) }
}

proof fn Contest.more_repeats(self) {
  require @is_valid()
  claim @more_cost(:repeats) == @situation.round.repeats(@other) - @situation.round.repeats(@ours)

  @cost_is_loss(@ours)
  @cost_is_loss(@other)
  sum_differs(@ours, @other, review => @market.cost(:repeats, review))
}

proof fn Contest.cost_is_loss(self, reviews: [Review]) {
  require @is_valid(), @situation.allows(reviews)
  claim @situation.progress.cancellations(reviews)
    == @situation.progress.cancellations([]) + @market.total_cost(:canceled, reviews)
  claim @situation.round.repeats(reviews)
    == @situation.round.repeats(@situation.progress.finished)
      + @market.total_cost(:repeats, reviews)

  @market.cost_is_loss(reviews)
  count_same(
    @situation.round.earlier,
    review => reviews.has(review),
    review => (reviews + @situation.progress.finished).has(review),
  )
}
