// Why a shortage's numbers are true, and rule out every assignment. The proof counts the group's
// reviews twice: by reviewer, which gives what they need, and by author, which gives what's
// available.

part of shortage

spec fn Inquiry.is_about(self, round: Round, progress: Progress) -> Bool {
  has_no_duplicates(@group)
    and has_no_duplicates(@staying)
    and has_no_duplicates(@finished)
    and @dropouts == progress.dropouts
    and (every name in @group { @staying.has(name) })
    and (every name in @staying { round.members.has(name) and not @dropouts.has(name) })
    and (every name in round.members { @staying.has(name) or @dropouts.has(name) })
    and (every review in @finished {
      progress.finished.has(review) and not progress.is_spare(round, review)
    })
    and every review in progress.finished {
      @finished.has(review) or progress.is_spare(round, review)
    }
}

spec fn Tally.counts(self, inquiry: Inquiry, reviews: [Review]) -> Bool {
  @to_dropouts == inquiry.to_dropouts(reviews)
    and (every author: Text {
      (@from_others.get(author) else 0) == inquiry.from_others(reviews, author)
    })
    and every author: Text {
      (@from_dropouts.get(author) else 0) == inquiry.from_dropouts(reviews, author)
    }
}

spec fn Inquiry.from_group(self, reviews: [Review], author: Text) -> Int {
  reviews.count(review => review.author == author and @group.has(review.reviewer))
}

spec fn Inquiry.given_by_group(self, reviews: [Review]) -> Int {
  reviews.count(review => @group.has(review.reviewer))
}

proof fn gives_no_more_than_capacity(
  round: Round,
  progress: Progress,
  inquiry: Inquiry,
  reviews: [Review],
) {
  require inquiry.is_about(round, progress), progress.is_attempted_by(round, reviews)
  claim inquiry.given_by_group(reviews) <= inquiry.capacity(round)

  count_given_by_author(round, progress, inquiry, reviews)
  dropouts_give_what_they_get(round, progress, inquiry, reviews)
  count_within(
    reviews,
    inquiry.finished,
    review => inquiry.group.has(review.reviewer) and inquiry.dropouts.has(review.author),
  )
  prove every author in inquiry.staying {
    inquiry.from_group(reviews, author) <= inquiry.direct_limit(round, author)
      and inquiry.from_group(reviews, author) + inquiry.from_dropouts(reviews, author)
        <= inquiry.shared_limit(round, author)
  } by {
    author_takes_no_more(round, progress, inquiry, reviews, author)
  }
}

proof fn capacity_is_not_negative(round: Round, progress: Progress, inquiry: Inquiry) {
  require inquiry.is_about(round, progress), progress.fits(round)
  claim inquiry.capacity(round) >= 0

  settled_is_attempt(round, progress)
  gives_no_more_than_capacity(round, progress, inquiry, progress.settled(round))
}

// The order in which the group is listed makes no difference.
proof fn same_group(inquiry: Inquiry, members: [Text]) {
  require has_no_duplicates(inquiry.group), has_no_duplicates(members)
  require every name: Text { members.has(name) == inquiry.group.has(name) }
  claim members.size == inquiry.group.size
  claim every reviews: List<Review> {
    reviews.count(review => members.has(review.reviewer)) == inquiry.given_by_group(reviews)
  }

  same_size(members, inquiry.group)
}

proof fn count_given_by_author(
  round: Round,
  progress: Progress,
  inquiry: Inquiry,
  reviews: [Review],
) {
  require inquiry.is_about(round, progress), progress.is_respected_by(round, reviews)
  claim inquiry.given_by_group(reviews)
    == inquiry.to_dropouts(reviews)
      + inquiry.staying.sum(author => inquiry.from_group(reviews, author))

  count_by_author(reviews, inquiry.group, inquiry.staying)
  prove inquiry.given_by_group(reviews)
    == inquiry.to_dropouts(reviews) + between(reviews, inquiry.group, inquiry.staying)
}

// Those who stay give as many reviews as they receive, so the dropouts must too.
proof fn completion_is_attempt(
  round: Round,
  progress: Progress,
  inquiry: Inquiry,
  reviews: [Review],
) {
  require inquiry.is_about(round, progress), progress.is_completed_by(round, reviews)
  claim progress.is_attempted_by(round, reviews)

  count_even(round, reviews, inquiry.staying)
  count_splits(
    reviews,
    _ => true,
    review => inquiry.staying.has(review.author),
    review => progress.dropouts.has(review.author),
  )
  count_splits(
    reviews,
    _ => true,
    review => inquiry.staying.has(review.reviewer),
    review => progress.dropouts.has(review.reviewer),
  )
}

proof fn dropouts_give_what_they_get(
  round: Round,
  progress: Progress,
  inquiry: Inquiry,
  reviews: [Review],
) {
  require inquiry.is_about(round, progress), progress.is_attempted_by(round, reviews)
  claim inquiry.to_dropouts(reviews)
    <= inquiry.staying.sum(author => inquiry.from_dropouts(reviews, author))

  count_by_author(reviews, inquiry.dropouts, inquiry.staying)
  count_splits(
    reviews,
    review => progress.dropouts.has(review.reviewer),
    review => inquiry.dropouts.has(review.reviewer) and inquiry.dropouts.has(review.author),
    review => inquiry.dropouts.has(review.reviewer) and inquiry.staying.has(review.author),
  )
  count_splits(
    reviews,
    review => progress.dropouts.has(review.author),
    review => inquiry.dropouts.has(review.reviewer) and inquiry.dropouts.has(review.author),
    review => inquiry.staying.has(review.reviewer) and inquiry.dropouts.has(review.author),
  )
}

proof fn author_takes_no_more(
  round: Round,
  progress: Progress,
  inquiry: Inquiry,
  reviews: [Review],
  author: Text,
) {
  require inquiry.is_about(round, progress), progress.is_attempted_by(round, reviews)
  require inquiry.staying.has(author)
  claim inquiry.from_group(reviews, author) <= partners(round, inquiry.group, author)
  claim inquiry.from_dropouts(reviews, author) <= inquiry.from_dropouts(inquiry.finished, author)
  claim inquiry.from_group(reviews, author) + inquiry.from_dropouts(reviews, author)
    <= round.reviews_each - inquiry.from_others(inquiry.finished, author)

  pigeonhole(
    reviews.filter(review => review.author == author and inquiry.group.has(review.reviewer)),
    review => review.reviewer,
    inquiry.group.filter(reviewer => round.allows(reviewer, author)),
  )
  count_within(
    reviews,
    inquiry.finished,
    review => review.author == author and inquiry.dropouts.has(review.reviewer),
  )
  count_within(inquiry.finished, reviews, review => {
    review.author == author
      and not inquiry.dropouts.has(review.reviewer)
      and not inquiry.group.has(review.reviewer)
  })

  count_by_source(inquiry, reviews, author)
}

proof fn count_by_source(inquiry: Inquiry, reviews: [Review], author: Text) {
  require every name in inquiry.group { not inquiry.dropouts.has(name) }
  claim inquiry.from_group(reviews, author)
      + inquiry.from_dropouts(reviews, author)
      + inquiry.from_others(reviews, author)
    == reviews.count(review => review.author == author)
}

spec fn between(reviews: [Review], reviewers: [Text], authors: [Text]) -> Int {
  reviews.count(review => reviewers.has(review.reviewer) and authors.has(review.author))
}

proof fn count_even(round: Round, reviews: [Review], names: [Text]) {
  require has_no_duplicates(names), every name in names { round.is_even_for(name, reviews) }
  claim reviews.count(review => names.has(review.reviewer)) == names.size * round.reviews_each
  claim reviews.count(review => names.has(review.author)) == names.size * round.reviews_each

  if names.last() is some(last) {
    rest = names[..names.size - 1]
    count_even(round, reviews, rest)
    count_splits(
      reviews,
      review => names.has(review.reviewer),
      review => rest.has(review.reviewer),
      review => review.reviewer == last,
    )
    count_splits(
      reviews,
      review => names.has(review.author),
      review => rest.has(review.author),
      review => review.author == last,
    )
  }
}

proof fn count_splits(
  reviews: [Review],
  both: fn(Review) -> Bool,
  one: fn(Review) -> Bool,
  other: fn(Review) -> Bool,
) {
  require every review in reviews { Int(both(review)) == Int(one(review)) + Int(other(review)) }
  claim reviews.count(both) == reviews.count(one) + reviews.count(other)
}

proof fn count_by_author(reviews: [Review], reviewers: [Text], authors: [Text]) {
  require has_no_duplicates(authors)
  claim between(reviews, reviewers, authors) == authors.sum(author => {
    reviews.count(review => review.author == author and reviewers.has(review.reviewer))
  })

  if authors.size > 0 {
    count_by_author(reviews, reviewers, authors[..authors.size - 1])
  }
}

spec fn numbered_partners(round: Round, reviewers: [Size], author: Size) -> Int {
  reviewers.count(reviewer => round.allows(round.members[reviewer], round.members[author]))
}

// It makes no difference whether reviewers are counted by name, or by number and in another order.
proof fn same_partners(round: Round, names: [Text], numbers: [Size], row: [Size], author: Size) {
  require author < round.members.size, is_permutation(row, numbers), numbers.size == names.size
  require every at, number in numbers {
    number < round.members.size and round.members[number] == names[at]
  }

  claim numbered_partners(round, row, author) == partners(round, names, round.members[author])
}
