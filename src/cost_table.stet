// What each review would cost, by the numbers of its members. The search chooses by this table, and
// its answer is judged by it too, so the table is proved against the caller's own lists.

import ./cost { Cost, free }
import ./progress { Progress }
import ./roster { Pair, Roster }
import ./round { Review, Round }

pub type CostTable {
  // For each member, whether they stay.
  pub readonly stays: List<Bool>,
  // The finished reviews that every answer has. In a rescue that's all of them, and otherwise it's
  // those between members who stay that aren't spare.
  pub readonly settled: Set<Pair>,
  // An open review that isn't listed is free.
  pub readonly listed: Map<Pair, Cost>,
  // Every earlier review whose names are known, even if it's now a conflict.
  pub readonly earlier: List<Pair> = [],
}

// Whether an assignment may either count this review or not.
pub spec fn is_open(round: Round, progress: Progress, review: Review) -> Bool {
  round.permits(review)
    and if progress.finished.has(review) {
      not progress.is_settled(round, review) and not progress.is_between_dropouts(review)
    } else {
      not progress.involves_dropout(review)
    }
}

// What it costs to count an open review.
pub spec fn cost_of(round: Round, progress: Progress, review: Review) -> Cost {
  if progress.finished.has(review) {
    return Cost { lost: -1, spare: -i32(not progress.involves_dropout(review)) }
  }

  Cost {
    canceled: -Int(progress.assigned.has(review)),
    repeats: round.earlier.count(other => other == review),
  }
}

pub spec fn CostTable.describes(self, round: Round, progress: Progress) -> Bool {
  marks_staying(@stays, round, progress) and every pair: Pair {
    if pair.is_in(round) {
      review = pair.review(round)
      @settled.has(pair) == progress.is_settled(round, review)
        and if is_open(round, progress, review) {
          (@listed.get(pair) else free) == cost_of(round, progress, review)
        }
    }
  }
}

// The same for just the unfinished reviews, which cost as much in a rescue as in a repair.
pub spec fn CostTable.describes_unfinished(self, round: Round, progress: Progress) -> Bool {
  marks_staying(@stays, round, progress) and every pair: Pair {
    if pair.is_in(round) and could_be_asked(round, progress, pair.review(round)) {
      not @settled.has(pair)
        and (@listed.get(pair) else free) == cost_of(round, progress, pair.review(round))
    }
  }
}

pub spec fn could_be_asked(round: Round, progress: Progress, review: Review) -> Bool {
  is_open(round, progress, review) and not progress.finished.has(review)
}

pub fn CostTable.of(
  round: Round,
  roster: Roster,
  progress: Progress,
  spare: Set<Review>,
) -> CostTable {
  proved require roster.describes(round) and progress.has_as_spare(round, spare)
  claim result.describes(round, progress)

  dropouts = Set.of(progress.dropouts)
  stays = round.members.map(name => not dropouts.has(name))
  var earlier = List<Pair>(), settled = Set<Pair>()
  var costs = unfinished_costs(round, roster, progress, stays, edit earlier)
  for at, review in progress.finished {
    invariant every pair: Pair {
      if pair.is_in(round) {
        is_done = progress.finished[..at].has(pair.review(round))
        settled.has(pair) == (is_done and progress.is_settled(round, pair.review(round)))
      }
    }

    invariant every pair: Pair {
      if pair.is_in(round) {
        if progress.finished[..at].has(pair.review(round)) {
          if is_open(round, progress, pair.review(round)) {
            costs.get(pair) == cost_of(round, progress, pair.review(round))
          }
        } else if is_allowed_in(round, stays, pair) {
          is_unfinished_cost(
            costs.get(pair) else free,
            round.earlier,
            progress.assigned,
            pair.review(round),
          )
        }
      }
    }

    pair = roster.pair(review) else continue
    if stays[pair.reviewer] and stays[pair.author] and not spare.has(review) {
      _ = costs.swap_remove(pair)
      settled.add(pair)
    } else if stays[pair.reviewer] or stays[pair.author] {
      costs[pair] = Cost { lost: -1, spare: -i32(stays[pair.reviewer] and stays[pair.author]) }
    }
  }

  CostTable { stays, settled, listed: costs, earlier }
}

// The table for a rescue, in which every finished review counts.
pub fn CostTable.with_all_settled(round: Round, roster: Roster, progress: Progress) -> CostTable {
  proved require roster.describes(round)
  claim result.describes_unfinished(round, progress)

  dropouts = Set.of(progress.dropouts)
  stays = round.members.map(name => not dropouts.has(name))
  var earlier = List<Pair>(), settled = Set<Pair>()
  var costs = unfinished_costs(round, roster, progress, stays, edit earlier)
  for review in progress.finished {
    invariant CostTable { stays, settled, listed: costs }.describes_unfinished(round, progress)

    pair = roster.pair(review) else continue
    _ = costs.swap_remove(pair)
    settled.add(pair)
  }

  CostTable { stays, settled, listed: costs, earlier }
}

// The numbers of the members who stay, in order.
pub fn CostTable.staying(self) -> List<Size> {
  claim every member: Size {
    result.has(member) == (member < @stays.size and @stays[member])
  }

  List.filled_by(@stays.size, member => Size(member)).filter(member => @stays[member])
}

// The costs as they would be if no review were finished. Looking up names is slow, so it also keeps
// the numbers of the earlier reviews.
fn unfinished_costs(
  round: Round,
  roster: Roster,
  progress: Progress,
  stays: [Bool],
  edit earlier: List<Pair>,
) -> Map<Pair, Cost> {
  proved require roster.describes(round) and stays.size == round.members.size
  claim has_costs(result, round, stays, round.earlier, progress.assigned)

  var costs = Map<Pair, Cost>()
  for at, review in round.earlier {
    invariant has_costs(costs, round, stays, round.earlier[..at], [])

    pair = roster.pair(review) else continue
    earlier.push(pair)
    if is_allowed(roster, stays, pair) { costs.get_or_insert(pair, free).repeats += 1 }
  }

  for at, review in progress.assigned {
    invariant has_costs(costs, round, stays, round.earlier, progress.assigned[..at])

    if roster.pair(review) is some(pair) and is_allowed(roster, stays, pair) {
      costs.get_or_insert(pair, free).canceled = -1
    }
  }

  costs
}

// Whether a review could be asked for now.
fn is_allowed(roster: Roster, stays: [Bool], pair: Pair) -> Bool {
  stays[pair.reviewer] and stays[pair.author] and roster.allows(pair.reviewer, pair.author)
}

spec fn marks_staying(stays: [Bool], round: Round, progress: Progress) -> Bool {
  stays.size == round.members.size
    and every member, name in round.members { stays[member] == not progress.dropouts.has(name) }
}

spec fn is_allowed_in(round: Round, stays: [Bool], pair: Pair) -> Bool {
  stays[pair.reviewer] and stays[pair.author] and round.permits(pair.review(round))
}

spec fn has_costs(
  costs: Map<Pair, Cost>,
  round: Round,
  stays: [Bool],
  earlier: [Review],
  assigned: [Review],
) -> Bool {
  every pair: Pair {
    if pair.is_in(round) and is_allowed_in(round, stays, pair) {
      is_unfinished_cost(costs.get(pair) else free, earlier, assigned, pair.review(round))
    }
  }
}

spec fn is_unfinished_cost(
  cost: Cost,
  earlier: [Review],
  assigned: [Review],
  review: Review,
) -> Bool {
  cost.lost == 0
    and cost.help == 0
    and cost.spare == 0
    and cost.canceled == -Int(assigned.has(review))
    and cost.repeats == earlier.count(other => other == review)
}
