// Sets a repaired assignment beside what came before it, so that a caller knows whom to tell.

import ./progress { Progress }
import ./round { Review, has_no_repeats }

pub data Repair {
  // The new assignment, including finished reviews. Everyone who stays has their exact numbers.
  counted: List<Review>,
  // Finished reviews by or of dropouts that stand, but for which the numbers have no room.
  extra: List<Review>,
  // The counted reviews that are new.
  added: List<Review>,
  // The unfinished reviews that are no longer wanted, including those by or of dropouts.
  canceled: List<Review>,
}

// Every review that stands, whether or not it's counted.
pub fn Repair.all(self) -> List<Review> { @counted + @extra }

pub fn compare(progress: Progress, take counted: List<Review>) -> Repair {
  proved require has_no_repeats(counted)
  claim result.counted == old counted and result.follows(progress)

  assigned = Set.of(progress.assigned)
  finished = Set.of(progress.finished)
  kept = Set.of(counted)
  Repair {
    extra: select(finished.keys(), review => not kept.has(review)),
    added: select(counted, review => not assigned.has(review) and not finished.has(review)),
    canceled: select(assigned.keys(), review => not kept.has(review) and not finished.has(review)),
    counted,
  }
}

fn select(reviews: [Review], is_wanted: pure fn(Review) -> Bool) -> List<Review> {
  proved require has_no_repeats(reviews)
  claim has_no_repeats(result)
  claim every review: Review {
    result.has(review) == (reviews.has(review) and is_wanted(review))
  }

  reviews.filter(is_wanted)
}

// Whether the other three lists say just how the counted reviews differ from the progress,
// and say each thing once.
pub spec fn Repair.follows(self, progress: Progress) -> Bool {
  has_no_repeats(@extra)
    and has_no_repeats(@added)
    and has_no_repeats(@canceled)
    and @has_differences_from(progress)
}

spec fn Repair.has_differences_from(self, progress: Progress) -> Bool {
  every review: Review {
    is_counted = @counted.has(review)
    was_assigned = progress.assigned.has(review)
    is_finished = progress.finished.has(review)
    @extra.has(review) == (is_finished and not is_counted)
      and @added.has(review) == (is_counted and not was_assigned and not is_finished)
      and @canceled.has(review) == (was_assigned and not is_counted and not is_finished)
  }
}
