// Checks an assignment against the rules, so that the search that found it needn't be trusted.

import ./roster { Roster }
import ./round { Review, Round, has_no_repeats }

pub fn meets_round(round: Round, roster: Roster, reviews: [Review]) -> Bool {
  proved require roster.describes(round)
  claim result == round.is_met_by(reviews)

  are_distinct(reviews)
    and reviews.all(review => is_allowed(roster, review))
    and are_even(round.members, round.reviews_each, reviews)
}

fn is_allowed(roster: Roster, review: Review) -> Bool {
  reviewer = roster.find(review.reviewer) else return false
  author = roster.find(review.author) else return false
  roster.allows(reviewer, author)
}

fn are_distinct(reviews: [Review]) -> Bool {
  claim result == has_no_repeats(reviews)

  var seen = Set<Review>()
  for at, review in reviews {
    invariant has_no_repeats(reviews[..at])
    invariant every other: Review { seen.has(other) == reviews[..at].has(other) }

    if seen.has(review) { return false }
    seen.add(review)
  }

  true
}

fn are_even(members: [Text], reviews_each: Size, reviews: [Review]) -> Bool {
  claim result == every name in members {
    reviews.count(review => review.reviewer == name) == reviews_each
      and reviews.count(review => review.author == name) == reviews_each
  }

  var given = Map<Text, Int>(), received = Map<Text, Int>()
  for at, next in reviews {
    invariant every name: Text {
      (given.get(name) else 0) == reviews[..at].count(review => review.reviewer == name)
        and (received.get(name) else 0) == reviews[..at].count(review => review.author == name)
    }

    given.increment(next.reviewer)
    received.increment(next.author)
  }

  members.all(name => {
    (given.get(name) else 0) == reviews_each and (received.get(name) else 0) == reviews_each
  })
}
