// A slow and obvious version of the rules, which shares no code with the package.

import peer_review { InputError, Progress, Review, Round }

pub fn may_review(round: Round, reviewer: Text, author: Text) -> Bool {
  if reviewer == author { return false }
  if round.teams.any(team => team.has(reviewer) and team.has(author)) { return false }
  round.forbidden.all(pair => pair != (reviewer, author) and pair != (author, reviewer))
}

pub fn staying(round: Round, progress: Progress) -> List<Text> {
  round.members.filter(name => not progress.dropouts.has(name))
}

// How many of a review's two members have dropped out.
pub fn dropouts_in(progress: Progress, review: Review) -> Int {
  Int(progress.dropouts.has(review.reviewer)) + Int(progress.dropouts.has(review.author))
}

// The reviews that could count toward somebody's numbers.
pub fn options(round: Round, progress: Progress) -> List<Review> {
  members = staying(round, progress)
  between_members = members.flat_map(reviewer => {
    authors = members.filter(author => may_review(round, reviewer, author))
    authors.map(author => Review { reviewer, author })
  })

  between_members + progress.finished.filter(review => dropouts_in(progress, review) == 1)
}

// The finished reviews that have to be counted, which are those between members who stay that
// aren't spare.
pub fn fixed(round: Round, progress: Progress) -> List<Review> {
  optional = spare(round, progress)
  progress.finished.filter(
    review => dropouts_in(progress, review) == 0 and not optional.has(review)
  )
}

pub fn spare(round: Round, progress: Progress) -> List<Review> {
  done = progress.finished.filter(review => dropouts_in(progress, review) == 0)
  done.filter(review => {
    max(given(done, review.reviewer), received(done, review.author)) > round.reviews_each
  })
}

pub fn given(reviews: [Review], name: Text) -> Int { reviews.count(each => each.reviewer == name) }

pub fn received(reviews: [Review], name: Text) -> Int { reviews.count(each => each.author == name) }

// The same progress with nothing listed twice, which the rest of this file takes for granted.
pub fn tidied(progress: Progress) -> Progress {
  Progress {
    assigned: Set.of(progress.assigned).keys(),
    finished: Set.of(progress.finished).keys(),
    dropouts: Set.of(progress.dropouts).keys(),
  }
}

// Everything that's wrong with the progress. A refusal may name any of them.
pub fn mistakes(round: Round, progress: Progress) -> List<InputError> {
  var found = List<InputError>(), names = copy progress.dropouts
  for review in progress.assigned + progress.finished { names += [review.reviewer, review.author] }
  for name in names {
    if not round.members.has(name) { found.push(:unknown_member(name)) }
  }

  for review in progress.finished {
    if not may_review(round, review.reviewer, review.author) {
      found.push(:finished_conflict(review))
    }
  }

  found
}

// How much finished work goes uncounted, how much is canceled, and how much is repeated.
pub fn harm(round: Round, progress: Progress, reviews: [Review]) -> (Int, Int, Int) {
  to_do = reviews.filter(review => not progress.finished.has(review))
  (
    progress.finished.count(review => not reviews.has(review)),
    progress.assigned.count(review => not progress.finished.has(review) and not to_do.has(review)),
    round.earlier.count(review => to_do.has(review)),
  )
}

pub fn added(progress: Progress, reviews: [Review]) -> List<Review> {
  reviews.filter(review => not progress.assigned.has(review) and not progress.finished.has(review))
}

// By reviewer and then by author, as they're listed in the round.
pub fn in_order(round: Round, reviews: [Review]) -> List<Review> {
  pairs =
    round.members.flat_map(reviewer => round.members.map(author => Review { reviewer, author }))
  pairs.filter(review => reviews.has(review))
}

// Every assignment that keeps the rules.
pub fn assignments(round: Round, progress: Progress) -> List<List<Review>> {
  chosen = fixed(round, progress)
  open = options(round, progress).filter(review => not chosen.has(review))
  completions(chosen, open, staying(round, progress), round.reviews_each)
}

fn completions(
  chosen: [Review],
  options: [Review],
  members: [Text],
  count: Int,
) -> List<List<Review>> {
  can_be_even = members.all(name => {
    0 <= count - given(chosen, name) <= given(options, name)
      and 0 <= count - received(chosen, name) <= received(options, name)
  })

  if not can_be_even { return [] }
  next = options.first() else return [copy chosen]
  completions(chosen + [next], options[1..], members, count)
    + completions(chosen, options[1..], members, count)
}
