// How many reviews of a list each person gives and receives.

import ./round { Review }

pub type Workload { by_reviewer: Map<Text, Int> = Map(), by_author: Map<Text, Int> = Map() }

pub fn Workload.of(reviews: [Review]) -> Workload {
  claim result.counts(reviews)

  var workload = Workload {}
  for at, review in reviews {
    invariant workload.counts(reviews[..at])

    workload.by_reviewer.increment(review.reviewer)
    workload.by_author.increment(review.author)
  }

  workload
}

pub fn Workload.given(self, name: Str) -> Int { @by_reviewer.get(name) else 0 }

pub fn Workload.received(self, name: Str) -> Int { @by_author.get(name) else 0 }

pub spec fn Workload.counts(self, reviews: [Review]) -> Bool {
  every name: Text {
    @given(name) == given(reviews, name) and @received(name) == received(reviews, name)
  }
}

pub spec fn given(reviews: [Review], name: Text) -> Int {
  reviews.count(review => review.reviewer == name)
}

pub spec fn received(reviews: [Review], name: Text) -> Int {
  reviews.count(review => review.author == name)
}
