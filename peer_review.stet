// Assigns members to one another's work, so that everyone gives and receives the same number of
// reviews.

pub module

import random
import ./src/check
import ./src/network { Network, Outcome, Pair }
import ./src/progress { Progress }
import ./src/roster { Roster }
import ./src/round as rules
import ./src/shortage

pub type Round = rules.Round
pub type Review = rules.Review
pub type InputError = rules.InputError
pub type Shortage = shortage.Shortage

// Returns who reviews whom, ordered by reviewer and then by author, as they're listed in the round.
// No other assignment repeats earlier reviews less, counting each as often as it was given.
pub fn assign(round: Round) -> List<Review> fails Shortage | InputError {
  claim if succeeds { round.is_met_by(result) }

  roster = Roster.of(round)
  match search(round, roster) {
    :balanced(pairs) => {
      reviews = named(round, pairs)
      if not check.completes(round, roster, Progress {}, reviews) {
        panic("the assignment breaks a rule")
      }

      reviews
    }
    :stuck(reviewers) => fail shortage.measure(round, roster, reviewers)
  }
}

fn search(round: Round, roster: Roster) -> Outcome {
  var circle = List.filled_by(roster.size(), member => Size(member))

  // A search would link every pair of members before it found this out.
  if 0 < circle.size <= round.reviews_each { return :stuck([circle[0]]) }

  var rng = random.new(round.seed)
  rng.shuffle(edit circle)
  var network = Network.new(roster, circle, round.reviews_each)
  for pair, times in count_earlier(round, roster) { network.offer(pair, times) }
  for shift in 1..min(round.reviews_each + 1, circle.size) { network.choose_shift(shift) }
  network.balance()
}

// How many times each review that's allowed now was given in earlier rounds.
fn count_earlier(round: Round, roster: Roster) -> Map<Pair, Int> {
  var times = Map<Pair, Int>()
  for review in round.earlier {
    reviewer = roster.find(review.reviewer) else continue
    author = roster.find(review.author) else continue
    if roster.allows(reviewer, author) { times.increment(Pair { reviewer, author }) }
  }

  times
}

fn named(round: Round, pairs: [Pair]) -> List<Review> {
  pairs.sorted_by(pair => (pair.reviewer, pair.author)).map(pair => {
    Review { reviewer: round.members[pair.reviewer], author: round.members[pair.author] }
  })
}
