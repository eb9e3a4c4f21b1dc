// How many reviews of a list each person gives and receives.

import ./counting { count_in_any_order, distinct }
import ./round { Review }

pub type Workload { by_reviewer: Map<Text, Int> = Map(), by_author: Map<Text, Int> = Map() }

pub fn Workload.of(reviews: [Review]) -> Workload {
  claim result.counts(reviews)

  var workload = Workload {}
  for at, review in reviews {
    invariant workload.counts(reviews[..at])

    workload.by_reviewer.increment(review.reviewer)
    workload.by_author.increment(review.author)
  }

  workload
}

// The same, with a review that's listed twice counted once.
pub fn Workload.of_distinct(reviews: [Review]) -> Workload {
  claim result.counts(distinct(reviews))

  once = Set.of(reviews).keys()
  prove every name: Text {
    given(once, name) == given(distinct(reviews), name)
      and received(once, name) == received(distinct(reviews), name)
  } by {
    count_in_any_order(once, distinct(reviews), review => review.reviewer == name)
    count_in_any_order(once, distinct(reviews), review => review.author == name)
  }

  Workload.of(once)
}

pub fn Workload.given(self, name: Str) -> Int { @by_reviewer.get(name) else 0 }

pub fn Workload.received(self, name: Str) -> Int { @by_author.get(name) else 0 }

pub spec fn Workload.counts(self, reviews: [Review]) -> Bool {
  every name: Text {
    @given(name) == given(reviews, name) and @received(name) == received(reviews, name)
  }
}

pub spec fn given(reviews: [Review], name: Text) -> Int {
  reviews.count(review => review.reviewer == name)
}

pub spec fn received(reviews: [Review], name: Text) -> Int {
  reviews.count(review => review.author == name)
}
