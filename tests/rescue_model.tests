// A slow and obvious version of a rescue's rules, as README.md gives them. Like model.tests, it
// shares no code with the package, and takes for granted that the progress lists nothing twice.

import peer_review { Count, Helpers, Progress, Rescue, Review, Round }
import ./model { given, received }

pub data Case { round: Round, progress: Progress, helpers: Helpers }

pub fn Case.everyone(self) -> List<Text> {
  @round.members + @helpers.stand_ins.map(stand_in => stand_in.name)
}

pub fn Case.pairs(self) -> List<Review> {
  @everyone().flat_map(reviewer => @round.members.map(author => Review { reviewer, author }))
}

pub fn Case.allows(self, review: Review) -> Bool {
  stand_in = @helpers.stand_ins.first_where(each => each.name == review.reviewer)
    else return model.may_review(@round, review.reviewer, review.author)
  not stand_in.may_not_review.has(review.author)
}

pub fn Case.limit(self, name: Text) -> Int {
  if @helpers.stand_ins.first_where(each => each.name == name) is some(stand_in) {
    return stand_in.limit
  }

  @round.reviews_each
    + (@helpers.volunteers.first_where(each => each.name == name)?.additional else 0)
}

// How much of it is help, if someone gives this many reviews.
pub fn Case.help(self, name: Text, count: Int) -> Int {
  if @helpers.stand_ins.any(each => each.name == name) { return count }
  if @helpers.volunteers.any(each => each.name == name) {
    max(count - @round.reviews_each, 0)
  } else {
    0
  }
}

// The reviews that could be asked for, if there were room.
pub fn Case.options(self) -> List<Review> {
  @pairs().filter(review => {
    @allows(review)
      and model.dropouts_in(@progress, review) == 0
      and not @progress.finished.has(review)
  })
}

// Whether this review can join the others, without taking its reviewer or its author over.
pub fn Case.can_add(self, reviews: [Review], review: Review) -> Bool {
  given(reviews, review.reviewer) < @limit(review.reviewer)
    and received(reviews, review.author) < @round.reviews_each
}

// The aims in their order, with less being better in each. Help is shared better if the busiest
// helper gives less of it, then the next busiest, and so on.
pub fn Case.harm(self, reviews: [Review]) -> List<Int> {
  staying = model.staying(@round, @progress)
  unserved = List.filled_by(
    @round.reviews_each,
    at => Int(staying.count(name => received(reviews, name) <= at)),
  )
  help = @everyone().map(name => @help(name, given(reviews, name)))
  unserved
    + [@progress.assigned.count(review => not reviews.has(review)), help.sum()]
    + help.sorted().reversed()
    + [@round.earlier.count(review => reviews.has(review))]
}

// The least harm of any rescue, found by trying them all.
pub fn Case.least_harm(self) -> List<Int> { @least_harm_from(@progress.finished, @options()) }

fn Case.least_harm_from(self, chosen: [Review], options: [Review]) -> List<Int> {
  next = options.first() else return @harm(chosen)
  without = @least_harm_from(chosen, options[1..])
  if not @can_add(chosen, next) { return without }
  with_next = @least_harm_from(chosen + [next], options[1..])
  if with_next < without { with_next } else { without }
}

// Every rescue that does the least harm.
pub fn Case.best_answers(self) -> List<Rescue> {
  var all: List<List<Review>> = [@progress.finished]
  for next in @options() {
    all += all.filter(chosen => @can_add(chosen, next)).map(chosen => chosen + [next])
  }

  least = @least_harm()
  all.filter(chosen => @harm(chosen) == least).filter_map(chosen => @answer(chosen))
}

// The whole answer that has these reviews, or none if they break a rule.
pub fn Case.answer(self, reviews: [Review]) -> Rescue? {
  (pairs, options, staying) = (@pairs(), @options(), model.staying(@round, @progress))
  var kept = copy @progress.finished
  for review in reviews.filter(each => not @progress.finished.has(each)) {
    if kept.has(review) or not options.has(review) or not @can_add(kept, review) { return none }
    kept.push(review)
  }

  Rescue {
    reviews: pairs.filter(review => kept.has(review)),
    added: model.added(@progress, pairs.filter(review => kept.has(review))),
    canceled: pairs.filter(review => @progress.assigned.has(review) and not kept.has(review)),
    short: counts(staying, name => @round.reviews_each - received(kept, name)),
    excused: counts(staying, name => @round.reviews_each - given(kept, name)),
    help: counts(@everyone(), name => @help(name, given(kept, name))),
  }
}

fn counts(names: [Text], amount: fn(Text) -> Int) -> List<Count> {
  names.map(name => Count { name, reviews: amount(name) }).filter(count => count.reviews > 0)
}
