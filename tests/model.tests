// A slow and obvious version of the rules, which shares no code with the package.

import peer_review { Review, Round }

pub fn may_review(round: Round, reviewer: Text, author: Text) -> Bool {
  if reviewer == author { return false }
  if round.teams.any(team => team.has(reviewer) and team.has(author)) { return false }
  round.forbidden.all(pair => pair != (reviewer, author) and pair != (author, reviewer))
}

pub fn allowed_reviews(round: Round) -> List<Review> {
  round.members.flat_map(reviewer => {
    authors = round.members.filter(author => may_review(round, reviewer, author))
    authors.map(author => Review { reviewer, author })
  })
}

pub fn given(reviews: [Review], name: Text) -> Int { reviews.count(each => each.reviewer == name) }

pub fn received(reviews: [Review], name: Text) -> Int { reviews.count(each => each.author == name) }

pub fn repeats(round: Round, reviews: [Review]) -> Int {
  round.earlier.count(review => reviews.has(review))
}

// Every choice among the options in which each of the members gives and receives `count` reviews.
pub fn even_choices(options: [Review], members: [Text], count: Int) -> List<List<Review>> {
  completions([], options, members, count)
}

fn completions(
  chosen: [Review],
  options: [Review],
  members: [Text],
  count: Int,
) -> List<List<Review>> {
  can_be_even = members.all(name => {
    0 <= count - given(chosen, name) <= given(options, name)
      and 0 <= count - received(chosen, name) <= received(options, name)
  })

  if not can_be_even { return [] }
  next = options.first() else return [copy chosen]
  completions(chosen + [next], options[1..], members, count)
    + completions(chosen, options[1..], members, count)
}
