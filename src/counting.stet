// Facts about counting reviews, which several proofs share.

import ./round { Review, has_no_repeats }

pub proof fn count_within(part: [Review], whole: [Review], is_counted: fn(Review) -> Bool) {
  require has_no_repeats(part),
    every review in part {
      if is_counted(review) { whole.has(review) }
    }

  claim part.count(is_counted) <= whole.count(is_counted)

  pigeonhole(part.filter(is_counted), review => review, whole.filter(is_counted))
}
