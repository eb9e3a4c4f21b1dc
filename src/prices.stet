// Checks that no assignment costs less than the one that the search found, by the search's prices.
//
// Each member has a price as a reviewer and as an author. A review's slack is its cost, plus its
// author's price, less its reviewer's. Every assignment gives a member the same numbers, so prices
// add the same amount to each. An assignment is therefore cheapest if it has every review whose
// slack is negative, and none whose slack is positive.

part prices_proof

import ./cost { Aim, Cost, Parts, by_aim, free, zero }
import ./cost_table { CostTable, cost_of, could_be_asked, is_open }
import ./counting {
  count_changes_by, count_within, distinct, excess, sum_by_key, sum_differs, sum_of_even,
  sum_shared, trade_gains_nothing, without,
}
import ./progress { Progress }
import ./roster { Pair, Roster }
import ./round { Review, Round, has_no_duplicates }
import ./row { Row }

// By the numbers of the members. A dropout has no fixed numbers, so their prices have to be zero.
pub data Prices { as_reviewer: List<Cost>, as_author: List<Cost> }

pub spec fn Prices.justify(self, round: Round, progress: Progress, reviews: [Review]) -> Bool {
  @are_for(round, progress) and every pair: Pair {
    if pair.is_in(round) and is_open(round, progress, pair.review(round)) {
      @agree_on(round, progress, reviews, pair)
    }
  }
}

// The same for just the unfinished reviews, which are all that a rescue can choose.
pub spec fn Prices.justify_unfinished(
  self,
  round: Round,
  progress: Progress,
  reviews: [Review],
) -> Bool {
  @are_for(round, progress) and every pair: Pair {
    if pair.is_in(round) and could_be_asked(round, progress, pair.review(round)) {
      @agree_on(round, progress, reviews, pair)
    }
  }
}

spec fn Prices.agree_on(
  self,
  round: Round,
  progress: Progress,
  reviews: [Review],
  pair: Pair,
) -> Bool {
  slack = @exact_slack(pair, cost_of(round, progress, pair.review(round)))
  if reviews.has(pair.review(round)) { slack <= zero() } else { slack >= zero() }
}

spec fn Prices.are_for(self, round: Round, progress: Progress) -> Bool {
  @as_reviewer.size == @as_author.size == round.members.size
    and every member, name in round.members {
      if progress.dropouts.has(name) { @as_reviewer[member] == free and @as_author[member] == free }
    }
}

spec fn Prices.exact_slack(self, pair: Pair, cost: Cost) -> Parts {
  (from, to) = (@as_reviewer[pair.reviewer], @as_author[pair.author])
  by_aim(aim => cost.part(aim) + to.part(aim) - from.part(aim))
}

pub fn Prices.confirm(
  self,
  round: Round,
  roster: Roster,
  progress: Progress,
  costs: CostTable,
  reviews: [Review],
) -> Bool {
  proved require roster.describes(round) and costs.describes_unfinished(round, progress)
  claim if result { @justify_unfinished(round, progress, reviews) }
  claim if result and costs.describes(round, progress) { @justify(round, progress, reviews) }

  chosen = pairs_of(round, roster, reviews)
  @fit(costs.stays)
    and chosen.all(
      pair => @slack(pair, costs.listed.get(pair) else free) <= free or costs.settled.has(pair)
    )
    and costs.listed.all((pair, cost) => @slack(pair, cost) >= free or chosen.has(pair))
    and @leave_no_bargain(round, roster, costs, chosen)
}

fn Prices.slack(self, pair: Pair, cost: Cost) -> Cost {
  cost.plus(@as_author[pair.author]).minus(@as_reviewer[pair.reviewer])
}

fn Prices.fit(self, stays: [Bool]) -> Bool {
  @as_reviewer.size == @as_author.size == stays.size and every member, is_staying in stays {
    is_staying or (@as_reviewer[member] == free and @as_author[member] == free)
  }
}

fn pairs_of(round: Round, roster: Roster, reviews: [Review]) -> Set<Pair> {
  proved require roster.describes(round)
  claim every pair: Pair {
    if pair.is_in(round) { result.has(pair) == reviews.has(pair.review(round)) }
  }

  var pairs = Set<Pair>()
  for at, review in reviews {
    invariant every pair: Pair {
      if pair.is_in(round) { pairs.has(pair) == reviews[..at].has(pair.review(round)) }
    }

    if roster.pair(review) is some(pair) { pairs.add(pair) }
  }

  pairs
}

// Whether every free review with a negative slack is chosen. There are too many free reviews to
// list, but only an author who is priced below the reviewer can make one negative.
fn Prices.leave_no_bargain(
  self,
  round: Round,
  roster: Roster,
  costs: CostTable,
  chosen: Set<Pair>,
) -> Bool {
  proved require roster.describes(round)
    and @as_reviewer.size == @as_author.size == costs.stays.size == roster.size()
  claim if result {
    every pair: Pair {
      if pair.is_in(round) and costs.stays[pair.reviewer] and costs.stays[pair.author] {
        not @is_bargain(round, costs, chosen, pair)
      }
    }
  }

  staying = costs.staying()
  row = Row.of(roster, @cheapest_first(roster, staying))
  for reviewer in staying {
    if @finds_bargain(round, roster, costs, chosen, row, reviewer) { return false }
  }

  true
}

fn Prices.cheapest_first(self, roster: Roster, authors: [Size]) -> List<Size> {
  proved require every author in authors { author < @as_author.size }
  claim every author: Size { result.has(author) == authors.has(author) }
  claim @are_rising(result)

  roster.grouped_by_team(authors).sorted_by(author => @as_author[author])
}

fn Prices.finds_bargain(
  self,
  round: Round,
  roster: Roster,
  costs: CostTable,
  chosen: Set<Pair>,
  row: Row,
  reviewer: Size,
) -> Bool {
  proved require roster.describes(round) and row.has_true_runs(roster)
  proved require @as_reviewer.size == @as_author.size == roster.size()
  proved require reviewer < roster.size() and @are_rising(row.authors)
  claim result
    == any author in row.authors { @is_bargain(round, costs, chosen, Pair { reviewer, author }) }

  var at: Size = 0
  while row.authors.get(at) is some(author) and @as_author[author] < @as_reviewer[reviewer] {
    pair = Pair { reviewer, author }
    if roster.allows(reviewer, author)
        and not (chosen.has(pair) or costs.settled.has(pair) or costs.listed.has(pair)) {
      return true
    }

    at = row.next_place(roster, reviewer, at)
  }

  false
}

spec fn Prices.is_bargain(
  self,
  round: Round,
  costs: CostTable,
  chosen: Set<Pair>,
  pair: Pair,
) -> Bool {
  round.permits(pair.review(round))
    and @as_author[pair.author] < @as_reviewer[pair.reviewer]
    and not (chosen.has(pair) or costs.settled.has(pair) or costs.listed.has(pair))
}

spec fn Prices.are_rising(self, authors: [Size]) -> Bool {
  (every author in authors { author < @as_author.size }) and every j in 0..authors.size {
    every i in 0..j { @as_author[authors[i]] <= @as_author[authors[j]] }
  }
}
