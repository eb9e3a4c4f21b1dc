// Turns a round and its costs into a network, and the balanced network back into reviews.
// Nothing here is proved, so its answers are checked before a caller sees them.

import random
import ./cost_table { CostTable }
import ./network { Network }
import ./prices { Prices }
import ./roster { Pair, Roster }
import ./round { Review, Round }

pub type Proposal =
  // The prices show that no other reviews cost less.
  | reviews(List<Review>, Prices)
  // These members can't all give their reviews.
  | stuck(List<Text>)

// The table's progress has to have passed `progress.validate`.
pub fn propose(round: Round, roster: Roster, costs: CostTable) -> Proposal {
  var circle = costs.staying()

  // A search would link every pair of members before it found this out.
  if round.reviews_each >= roster.size() and circle.first() is some(member) {
    return :stuck([round.members[member]])
  }

  var rng = random.new(round.seed)
  rng.shuffle(edit circle)

  var network = Network.new(roster, circle, round.reviews_each)
  for pair in costs.settled { network.settle(pair) }
  for pair, cost in costs.listed { network.offer(pair, cost) }
  for shift in 1..min(round.reviews_each + 1, circle.size) { network.choose_shift(shift) }
  var outcome = network.balance()

  // Shifts leave out repeats, so the seed has had no say in which ones were chosen.
  if outcome is :balanced(_) and network.has_repeats() {
    network.reopen_ties(edit rng)
    outcome = network.balance()
  }

  match outcome {
    :balanced(pairs) => :reviews(named(round, pairs), network.member_prices())
    :stuck(reviewers) => :stuck(reviewers.map(member => round.members[member]))
  }
}

fn named(round: Round, pairs: [Pair]) -> List<Review> {
  pairs.sorted_by(pair => (pair.reviewer, pair.author)).map(pair => {
    Review { reviewer: round.members[pair.reviewer], author: round.members[pair.author] }
  })
}
