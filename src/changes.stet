// Sets a repaired assignment beside what came before it, so that a caller knows whom to tell.

import ./progress { Progress }
import ./round { Review }

pub data Repair {
  // The new assignment, including finished reviews. Everyone who stays has their exact numbers.
  counted: List<Review>,
  // Finished reviews by or of dropouts that stand, but for which the numbers have no room.
  extra: List<Review>,
  // The counted reviews that are new.
  added: List<Review>,
  // The unfinished reviews that are no longer wanted, including those by or of dropouts.
  canceled: List<Review>,
}

// Every review that stands, whether or not it's counted.
pub fn Repair.all(self) -> List<Review> { @counted + @extra }

pub fn compare(progress: Progress, take counted: List<Review>) -> Repair {
  claim result.counted == old counted and result.follows(progress)

  assigned = Set.of(progress.assigned)
  finished = Set.of(progress.finished)
  kept = Set.of(counted)
  Repair {
    extra: finished.keys().filter(review => not kept.has(review)),
    added: counted.filter(review => not assigned.has(review) and not finished.has(review)),
    canceled: assigned.keys().filter(review => not kept.has(review) and not finished.has(review)),
    counted,
  }
}

// Whether the other three lists say just how the counted reviews differ from the progress.
pub spec fn Repair.follows(self, progress: Progress) -> Bool {
  every review: Review {
    is_counted = @counted.has(review)
    was_assigned = progress.assigned.has(review)
    is_finished = progress.finished.has(review)
    @extra.has(review) == (is_finished and not is_counted)
      and @added.has(review) == (is_counted and not was_assigned and not is_finished)
      and @canceled.has(review) == (was_assigned and not is_counted and not is_finished)
  }
}
