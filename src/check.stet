// Checks an assignment against the rules, so that the search that found it needn't be trusted.

import ./progress { Progress, involves }
import ./roster { Roster }
import ./round { Review, Round, has_no_repeats }
import ./workload { Workload }

pub fn completes(
  round: Round,
  roster: Roster,
  progress: Progress,
  spare: Set<Review>,
  reviews: [Review],
) -> Bool {
  proved require roster.describes(round) and progress.has_as_spare(round, spare)
  claim result == progress.is_completed_by(round, reviews)

  dropouts = Set.of(progress.dropouts)
  finished = Set.of(progress.finished)
  kept = Set.of(reviews)
  are_distinct(reviews)
    and reviews.all(review => roster.permits(review.reviewer, review.author))
    and reviews.all(review => finished.has(review) or not involves(review, dropouts))
    and progress.finished.all(
      review => kept.has(review) or involves(review, dropouts) or spare.has(review)
    )
    and are_even(round, dropouts, reviews)
}

fn are_distinct(reviews: [Review]) -> Bool {
  claim result == has_no_repeats(reviews)

  var seen = Set<Review>()
  for at, review in reviews {
    invariant every other: Review { seen.has(other) == reviews[..at].has(other) }

    if seen.has(review) { return false }
    seen.add(review)
  }

  true
}

fn are_even(round: Round, dropouts: Set<Text>, reviews: [Review]) -> Bool {
  claim result
    == every name in round.members { dropouts.has(name) or round.is_even_for(name, reviews) }

  load = Workload.of(reviews)
  round.members.all(name => {
    counts = (load.given(name), load.received(name))
    dropouts.has(name) or counts == (round.reviews_each, round.reviews_each)
  })
}
