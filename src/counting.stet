// Facts about counting reviews, which several proofs share.

import ./round { Review, has_no_repeats }

// The same reviews, with each listed once.
pub spec fn distinct(reviews: [Review]) -> [Review] {
  claim has_no_repeats(result)
  claim every review: Review { result.has(review) == reviews.has(review) }

  last = reviews.last() else return []
  rest = distinct(reviews[..reviews.size - 1])
  if rest.has(last) { rest } else { rest + [last] }
}

pub proof fn count_within(part: [Review], whole: [Review], is_counted: fn(Review) -> Bool) {
  require has_no_repeats(part),
    every review in part {
      if is_counted(review) { whole.has(review) }
    }

  claim part.count(is_counted) <= whole.count(is_counted)

  pigeonhole(part.filter(is_counted), review => review, whole.filter(is_counted))
}

pub proof fn count_in_any_order(one: [Review], other: [Review], is_counted: fn(Review) -> Bool) {
  require has_no_repeats(one), has_no_repeats(other)
  require every review: Review { one.has(review) == other.has(review) }
  claim one.count(is_counted) == other.count(is_counted)

  count_within(one, other, is_counted)
  count_within(other, one, is_counted)
}
