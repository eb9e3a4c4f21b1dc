// Turns a round and its progress into a network, and the balanced network back into reviews.
// Nothing here is proved, so its answers are checked before a caller sees them.

import random
import ./cost { Cost, free }
import ./network { Network, Pair }
import ./progress { Progress }
import ./roster { Roster }
import ./round { Review, Round }

pub type Proposal =
  | reviews(List<Review>)
  // These members can't all give their reviews. They're in the circle's random order.
  | stuck(List<Text>)

// The progress has to have passed `progress.validate`.
pub fn propose(round: Round, roster: Roster, progress: Progress) -> Proposal {
  dropouts = Set.of(progress.dropouts)
  staying = round.members.filter(name => not dropouts.has(name))

  // A search would link every pair of members before it found this out.
  if round.reviews_each >= roster.size() and staying.first() is some(name) { return :stuck([name]) }

  var circle = staying.map(name => number(roster, name))
  var rng = random.new(round.seed)
  rng.shuffle(edit circle)

  var network = Network.new(roster, circle, round.reviews_each)
  offer_reviews(edit network, round, roster, progress)
  for shift in 1..min(round.reviews_each + 1, circle.size) { network.choose_shift(shift) }
  match network.balance() {
    :balanced(pairs) => :reviews(named(round, pairs))
    :stuck(reviewers) => :stuck(reviewers.map(member => round.members[member]))
  }
}

// Tells the network about every review that's finished, under way or a repeat.
fn offer_reviews(edit network: Network, round: Round, roster: Roster, progress: Progress) {
  var costs = Map<Pair, Cost>()
  for review in round.earlier {
    if open_pair(network, roster, review) is some(pair) {
      costs.get_or_insert(pair, free).repeats += 1
    }
  }

  for review in progress.assigned {
    if open_pair(network, roster, review) is some(pair) {
      costs.get_or_insert(pair, free).canceled = -1
    }
  }

  for review in Set.of(progress.finished) {
    pair = Pair { reviewer: number(roster, review.reviewer), author: number(roster, review.author) }
    match (network.is_seated(pair.reviewer), network.is_seated(pair.author)) {
      (true, true) => {
        _ = costs.swap_remove(pair)
        network.settle(pair)
      }
      (true, false) | (false, true) => costs[pair] = Cost { extra: -1 }
      (false, false) => {}
    }
  }

  for pair, cost in costs { network.offer(pair, cost) }
}

// A review's pair, if it could be asked for now.
fn open_pair(network: Network, roster: Roster, review: Review) -> Pair? {
  reviewer = try roster.find(review.reviewer)
  author = try roster.find(review.author)
  is_open =
    network.is_seated(reviewer) and network.is_seated(author) and roster.allows(reviewer, author)
  if is_open { Pair { reviewer, author } } else { none }
}

fn number(roster: Roster, name: Str) -> Size {
  roster.find(name) else panic("the names were validated")
}

fn named(round: Round, pairs: [Pair]) -> List<Review> {
  pairs.sorted_by(pair => (pair.reviewer, pair.author)).map(pair => {
    Review { reviewer: round.members[pair.reviewer], author: round.members[pair.author] }
  })
}
