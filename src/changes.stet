// Sets a repaired assignment beside what came before it, so that a caller knows whom to tell.

import ./counting { distinct, same_size }
import ./progress { Progress }
import ./round { Review, Round, has_no_duplicates }

pub data Repair {
  // The new assignment, including finished reviews. Everyone who stays has their exact numbers.
  counted: List<Review>,
  // Finished reviews that stand, but for which the numbers have no room. Each is by or of a
  // dropout, or its reviewer has finished too many, or its author has received too many.
  extra: List<Review>,
  // The counted reviews that are new.
  added: List<Review>,
  // The unfinished reviews that are no longer wanted, including those by or of dropouts.
  canceled: List<Review>,
}

// Every review that stands, whether or not it's counted.
pub fn Repair.all(self) -> List<Review> { @counted + @extra }

pub fn compare(progress: Progress, take counted: List<Review>) -> Repair {
  proved require has_no_duplicates(counted)
  claim result.counted == old counted and result.follows(progress)

  assigned = Set.of(progress.assigned)
  finished = Set.of(progress.finished)
  kept = Set.of(counted)
  Repair {
    extra: select(finished.keys(), review => not kept.has(review)),
    added: select(counted, review => not assigned.has(review) and not finished.has(review)),
    canceled: select(assigned.keys(), review => not kept.has(review) and not finished.has(review)),
    counted,
  }
}

fn select(reviews: [Review], is_wanted: pure fn(Review) -> Bool) -> List<Review> {
  proved require has_no_duplicates(reviews)
  claim has_no_duplicates(result)
  claim every review: Review {
    result.has(review) == (reviews.has(review) and is_wanted(review))
  }

  reviews.filter(is_wanted)
}

// Whether the other three lists say just how the counted reviews differ from the progress,
// and say each thing once.
pub spec fn Repair.follows(self, progress: Progress) -> Bool {
  has_no_duplicates(@extra)
    and has_no_duplicates(@added)
    and has_no_duplicates(@canceled)
    and @has_differences_from(progress)
}

spec fn Repair.has_differences_from(self, progress: Progress) -> Bool {
  every review: Review {
    is_counted = @counted.has(review)
    was_assigned = progress.assigned.has(review)
    is_finished = progress.finished.has(review)
    @extra.has(review) == (is_finished and not is_counted)
      and @added.has(review) == (is_counted and not was_assigned and not is_finished)
      and @canceled.has(review) == (was_assigned and not is_counted and not is_finished)
  }
}

// Whether it completes the round, and reports its changes truly.
pub spec fn Repair.mends(self, round: Round, progress: Progress) -> Bool {
  progress.is_completed_by(round, @counted) and @follows(progress)
}

// Its extras, cancellations, repeats and additions, in the order in which they matter. A review
// between two dropouts is left out, since it couldn't count toward anybody's numbers.
pub spec fn Repair.loss(self, round: Round, progress: Progress) -> (Int, Int, Int, Int) {
  (
    @extra.count(review => not progress.is_between_dropouts(review)),
    @canceled.size,
    round.repeats(@counted + @extra),
    @added.size,
  )
}

pub spec fn Repair.loses_least(self, round: Round, progress: Progress) -> Bool {
  every other: Repair {
    if other.mends(round, progress) { @loss(round, progress) <= other.loss(round, progress) }
  }
}

pub proof fn Repair.is_as_good_as_its_reviews(self, round: Round, progress: Progress) {
  require @mends(round, progress), progress.is_best_served_by(round, @counted)
  claim @loses_least(round, progress)
  claim if progress.is_completed_by(round, progress.assigned)
      and every review in progress.finished { progress.assigned.has(review) } {
    @canceled.is_empty() and every review in @extra { progress.is_between_dropouts(review) }
  }

  // What's known of the counted reviews' loss carries over to the lists that the caller sees.
  @loses_what_it_reports(round, progress)
  prove if progress.is_completed_by(round, progress.assigned) {
    progress.loss(round, @counted) <= progress.loss(round, progress.assigned)
  }

  prove progress.cancellations(progress.assigned) == 0
  prove if (every review in progress.finished { progress.assigned.has(review) }) {
    progress.uncounted(progress.assigned) == 0
  }

  prove every other: Repair {
    if other.mends(round, progress) {
      other.loss(round, progress) == progress.loss(round, other.counted)
    }
  } by {
    other.loses_what_it_reports(round, progress)
  }
}

// The first answer is still open to the second repair, and nothing can lose less than it does.
pub proof fn Repair.is_final(
  self,
  round: Round,
  progress: Progress,
  later: Progress,
  again: Repair,
) {
  require @mends(round, progress), progress.is_best_served_by(round, @counted)
  require @leads_to(progress, later)
  require again.mends(round, later), later.is_best_served_by(round, again.counted)
  claim again.added.is_empty() and again.canceled.is_empty()

  progress.completes_alike(later, round, @counted)
  progress.completes_alike(later, round, again.counted)

  // Each answer is the best of its own call, so the two tie on everything but additions.
  prove later.loss(round, again.counted) <= later.loss(round, @counted)
  prove progress.loss(round, @counted) <= progress.loss(round, again.counted)
  prove later.cancellations(@counted) == 0
  prove later.additions(@counted) == 0
  prove later.cancellations(again.counted) == 0
  prove every review in @counted { again.counted.has(review) or later.finished.has(review) }
  prove round.repeats(@counted + later.finished) <= round.repeats(again.counted + later.finished)
  again.loses_what_it_reports(round, later)
}

// Whether the later progress has this answer as assigned, and is otherwise the same.
pub spec fn Repair.leads_to(self, progress: Progress, later: Progress) -> Bool {
  later.assigned == @counted + @extra and later.has_same_work_as(progress)
}

proof fn Repair.loses_what_it_reports(self, round: Round, progress: Progress) {
  require @follows(progress), has_no_duplicates(@counted)
  claim @loss(round, progress) == progress.loss(round, @counted)

  same_size(
    @extra.filter(review => not progress.is_between_dropouts(review)),
    distinct(progress.finished)
      .filter(review => not @counted.has(review) and not progress.is_between_dropouts(review)),
  )
  same_size(
    @canceled,
    distinct(progress.assigned)
      .filter(review => not @counted.has(review) and not progress.finished.has(review)),
  )
  same_size(
    @added,
    @counted.filter(
      review => not progress.assigned.has(review) and not progress.finished.has(review)
    ),
  )
}
