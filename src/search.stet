// Turns a round and its costs into a network, and the balanced network back into reviews.
// Nothing here is proved, so its answers are checked before a caller sees them.

import random { Rng }
import ./chains
import ./cost_table { CostTable }
import ./crew { Crew }
import ./leeway { Leeway, offer_excuse }
import ./network { Network }
import ./prices { Prices }
import ./roster { Pair, Roster }
import ./round { Review, Round }
import ./seeding
import ./workload { Workload }

pub type Proposal =
  // The prices show that no other reviews cost less.
  | reviews(List<Review>, Prices)
  // These members can't all give their reviews.
  | stuck(List<Text>)

// The table's progress has to have passed `progress.validate`.
pub fn propose(round: Round, roster: Roster, earlier: [Pair], costs: CostTable) -> Proposal {
  var circle = costs.staying()

  // A search would link every pair of members before it found this out.
  if round.reviews_each >= roster.size() and circle.first() is some(member) {
    return :stuck([round.members[member]])
  }

  var rng = seeding.generator(round, earlier, :assignment)
  rng.shuffle(edit circle)

  var network = Network.new(roster, circle, round.reviews_each, edit rng)
  make_first_choice(edit network, costs, round.reviews_each, edit rng)
  var outcome = chains.balance(edit network)

  // Shifts leave out repeats, so the seed has had no say in which ones were chosen.
  if outcome is :balanced and network.has_repeats() {
    network.reopen_ties(edit rng)
    outcome = chains.balance(edit network)
  }

  match outcome {
    :balanced => :reviews(named(round, network.reviews()), network.member_prices())
    :stuck(reviewers) => :stuck(reviewers.map(member => round.members[member]))
  }
}

// The same for a rescue. `done` counts the finished reviews.
pub fn propose_rescue(
  crew: Crew,
  costs: CostTable,
  done: Workload,
  edit rng: Rng,
) -> (List<Review>, Prices) {
  var circle = costs.staying()
  rng.shuffle(edit circle)

  var network = Network.new(crew.roster, circle, 0, edit rng), leeway = Leeway()
  for person in circle { give_leeway(edit network, edit leeway, crew, done, person) }
  make_first_choice(edit network, costs, crew.round.reviews_each, edit rng)
  leeway.balance(edit network)
  leeway.redraw_shortfalls(edit network, edit rng)
  (named(crew.round, network.reviews()), network.member_prices())
}

// Asks someone for all that they could give and receive, and lets them off any of it at its cost.
fn give_leeway(
  edit network: Network,
  edit leeway: Leeway,
  crew: Crew,
  done: Workload,
  person: Size,
) {
  name = crew.round.members[person]
  (share, given, received) = (crew.share(name), done.given(name), done.received(name))
  lacking = max(share - received, 0)

  // Nobody has this many partners, so the search needn't try more, however large a limit is.
  plenty = crew.roster.size()
  owed = (share - given).clamp(0, plenty)
  offered = (crew.limit(name) - max(share, given)).clamp(0, plenty)
  wanted = max(min(share, plenty) - received, 0)

  network.raise_numbers(person, given + owed + offered, received + wanted)
  offer_excuse(edit network, person, owed)
  leeway.offer_help(edit network, person, offered, max(given - share, 0))
  leeway.offer_shortfall(edit network, person, wanted, lacking - wanted)
}

fn make_first_choice(edit network: Network, costs: CostTable, reviews_each: Size, edit rng: Rng) {
  for pair in costs.settled { network.settle(pair) }
  for pair, cost in costs.listed { network.offer(pair, cost) }
  network.shuffle_links(edit rng)
  for shift in 1..min(reviews_each + 1, network.circle.size) { network.choose_shift(shift) }
  network.leave_out_served_authors()
  network.link_scarce_choices()
}

fn named(round: Round, pairs: [Pair]) -> List<Review> {
  pairs.sorted_by(pair => (pair.reviewer, pair.author)).map(pair => {
    Review { reviewer: round.members[pair.reviewer], author: round.members[pair.author] }
  })
}
