// What the search charges for each review of help, on its way to the exact costs in cost.stet.
//
// With exact costs, prices would have to go up once for each review that the busiest helper gives.
// So all help costs the same at first, and then goes up in steps, which are halved until they're
// exact. Refining a tariff never lowers a cost.
//
// Shortfalls have a tariff for the same reason. There, a helper is an author, and their help is the
// reviews that they go without.

// A helper has finished this much help, and may give up to `most` more.
type Offer { finished: Int, most: Int }

pub type Tariff {
  offers: List<Offer> = [],
  // How many reviews in a row cost the same. It's a power of two.
  step: Int = 1,
  // Rising guesses at how much help each helper will give. The two reviews after each have their
  // exact costs whatever the step, so if a guess is right, halving the step moves no review.
  levels: List<Int> = [],
}

pub fn Tariff.new() -> Tariff { Tariff {} }

// The first four reviews have their exact costs, so if nobody goes beyond those, refining moves
// none.
pub fn Tariff.exact_at_first() -> Tariff { Tariff { levels: [0, 2] } }

pub fn Tariff.add_offer(edit self, finished: Int, most: Int) {
  @offers.push(Offer { finished, most })
  while @step < finished + most { @step *= 2 }
}

// What a helper's nth review of help costs, counting from 1.
pub fn Tariff.cost(self, nth: Int) -> Int {
  coarse = nth - (nth - 1) % @step
  level = @levels.last_where(level => level < nth) else return coarse
  max(coarse, min(nth, level + 2))
}

pub fn Tariff.is_exact(self) -> Bool { @step == 1 }

// `taken` is how much of each offer is in use. A guess is too low if conflicts keep some helpers
// from reaching it, so the next one leaves them out. Once that makes no difference, the step is
// halved.
pub fn Tariff.refine(edit self, taken: [Int]) {
  require not @is_exact()

  last = @levels.last() else 0
  var offers = List<Offer>(), needed = 0
  for at, offer in @offers {
    if offer.finished + taken[at] >= last {
      offers.push(offer)
      needed += taken[at]
    }
  }

  level = highest_level_below(offers, needed)
  if @levels.is_empty() or level > last + 1 { @levels.push(level) } else { @step /= 2 }
}

// The highest level that the helpers could all reach, within their limits, and leave some help
// over.
fn highest_level_below(offers: [Offer], needed: Int) -> Int {
  highest = offers.map(offer => offer.finished + offer.most).max() else 0
  List.filled_by(highest, at => at + 1).partition_point(level => {
    offers.sum(offer => (level - offer.finished).clamp(0, offer.most)) < needed
  })
}
