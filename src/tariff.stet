// What the search charges for each review of help, on its way to the exact costs in cost.stet.
//
// With exact costs, prices would have to go up once for each review that the busiest helper gives.
// So all help costs the same at first, and then goes up in steps, which are halved until they're
// exact. Refining a tariff never lowers a cost.

// A helper has finished this much help, and may give up to `most` more.
type Offer { finished: Int, most: Int }

pub type Tariff {
  offers: List<Offer> = [],
  // How many reviews in a row cost the same. It's a power of two.
  step: Int = 1,
  // A guess at how much help each helper will give. The two reviews after that have their exact
  // costs whatever the step, so if the guess is right, halving the step moves no review.
  level: Int? = none,
}

pub fn Tariff.new() -> Tariff { Tariff {} }

pub fn Tariff.add_offer(edit self, finished: Int, most: Int) {
  @offers.push(Offer { finished, most })
  while @step < finished + most { @step *= 2 }
}

// What a helper's nth review of help costs, counting from 1.
pub fn Tariff.cost(self, nth: Int) -> Int {
  coarse = nth - (nth - 1) % @step
  if @level is some(level) and nth > level { max(coarse, min(nth, level + 2)) } else { coarse }
}

pub fn Tariff.is_exact(self) -> Bool { @step == 1 }

// `needed` is how much unfinished help there is to share.
pub fn Tariff.refine(edit self, needed: Int) {
  require not @is_exact()

  if @level is none { @level = @highest_level_below(needed) } else { @step /= 2 }
}

// The highest level that the helpers could all reach, within their limits, and leave some help
// over.
fn Tariff.highest_level_below(self, needed: Int) -> Int {
  List.filled_by(@step, at => at + 1).partition_point(level => {
    @offers.sum(offer => (level - offer.finished).clamp(0, offer.most)) < needed
  })
}
