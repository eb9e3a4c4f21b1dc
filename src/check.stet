// Checks an assignment or a rescue against the rules, so that the search that found it needn't be
// trusted.

import ./crew { Crew }
import ./helpers { Helpers }
import ./progress { Progress, involves }
import ./roster { Roster }
import ./round { Review, Round, has_no_duplicates }
import ./situation { Situation }
import ./workload { Workload }

pub fn completes(
  round: Round,
  roster: Roster,
  progress: Progress,
  spare: Set<Review>,
  reviews: [Review],
) -> Bool {
  proved require roster.describes(round) and progress.has_as_spare(round, spare)
  claim result == progress.is_completed_by(round, reviews)

  dropouts = Set.of(progress.dropouts)
  finished = Set.of(progress.finished)
  kept = Set.of(reviews)
  are_distinct(reviews)
    and reviews.all(review => roster.permits(review.reviewer, review.author))
    and reviews.all(review => finished.has(review) or not involves(review, dropouts))
    and progress.finished.all(
      review => kept.has(review) or involves(review, dropouts) or spare.has(review)
    )
    and are_even(round, dropouts, reviews)
}

pub fn rescues(crew: Crew, progress: Progress, reviews: [Review], load: Workload) -> Bool {
  proved require crew.roster.describes(crew.round) and load.counts(reviews)
  claim every round: Round, helpers: Helpers {
    if crew.describes(round, helpers) {
      result == Situation { round, progress, helpers }.allows(reviews)
    }
  }

  dropouts = Set.of(progress.dropouts)
  finished = Set.of(progress.finished)
  kept = Set.of(reviews)
  are_distinct(reviews)
    and progress.finished.all(review => kept.has(review))
    and reviews.all(
      review => finished.has(review)
        or (not involves(review, dropouts) and may_ask(crew, load, review))
    )
}

fn may_ask(crew: Crew, load: Workload, review: Review) -> Bool {
  crew.permits(review)
    and load.given(review.reviewer) <= crew.limit(review.reviewer)
    and load.received(review.author) <= crew.round.reviews_each
}

fn are_distinct(reviews: [Review]) -> Bool {
  claim result == has_no_duplicates(reviews)

  var seen = Set<Review>()
  for at, review in reviews {
    invariant every other: Review { seen.has(other) == reviews[..at].has(other) }

    if seen.has(review) { return false }
    seen.add(review)
  }

  true
}

fn are_even(round: Round, dropouts: Set<Text>, reviews: [Review]) -> Bool {
  claim result
    == every name in round.members { dropouts.has(name) or round.is_even_for(name, reviews) }

  load = Workload.of(reviews)
  round.members.all(name => {
    counts = (load.given(name), load.received(name))
    dropouts.has(name) or counts == (round.reviews_each, round.reviews_each)
  })
}
