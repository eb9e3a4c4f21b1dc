// What each review would cost, by the numbers of its members. The search chooses by this table, and
// its answer is judged by it too, so the table is proved against the caller's own lists.

import ./cost { Cost, free }
import ./progress { Progress }
import ./roster { Pair, Roster, are_pairs_of }
import ./round { Review, Round }

pub type CostTable {
  // For each member, whether they stay.
  pub readonly stays: List<Bool>,
  // The finished reviews that every answer has. In a rescue that's all of them, and otherwise it's
  // those between members who stay that aren't spare.
  pub readonly settled: Set<Pair>,
  // An open review that isn't listed is free.
  pub readonly listed: Map<Pair, Cost>,
}

// Whether an assignment may either count this review or not.
pub spec fn is_open(round: Round, progress: Progress, review: Review) -> Bool {
  round.permits(review)
    and if progress.finished.has(review) {
      not progress.is_settled(round, review) and not progress.is_between_dropouts(review)
    } else {
      not progress.involves_dropout(review)
    }
}

// What it costs to count an open review.
pub spec fn cost_of(round: Round, progress: Progress, review: Review) -> Cost {
  if progress.finished.has(review) {
    return Cost { lost: -1, spare: -i32(not progress.involves_dropout(review)) }
  }

  Cost {
    canceled: -Int(progress.assigned.has(review)),
    repeats: round.earlier.count(other => other == review),
  }
}

pub spec fn CostTable.describes(self, round: Round, progress: Progress) -> Bool {
  marks_staying(@stays, round, progress) and every pair: Pair {
    if pair.is_in(round) {
      review = pair.review(round)
      @settled.has(pair) == progress.is_settled(round, review)
        and if is_open(round, progress, review) {
          (@listed.get(pair) else free) == cost_of(round, progress, review)
        }
    }
  }
}

// The same for just the unfinished reviews, which cost as much in a rescue as in a repair.
pub spec fn CostTable.describes_unfinished(self, round: Round, progress: Progress) -> Bool {
  marks_staying(@stays, round, progress) and every pair: Pair {
    if pair.is_in(round) and could_be_asked(round, progress, pair.review(round)) {
      not @settled.has(pair)
        and (@listed.get(pair) else free) == cost_of(round, progress, pair.review(round))
    }
  }
}

pub spec fn could_be_asked(round: Round, progress: Progress, review: Review) -> Bool {
  is_open(round, progress, review) and not progress.finished.has(review)
}

// The table for an assignment or a repair. `earlier` is the round's earlier reviews, by number.
pub fn CostTable.of(
  round: Round,
  roster: Roster,
  earlier: [Pair],
  progress: Progress,
  spare: Set<Review>,
) -> CostTable {
  proved require roster.describes(round) and are_pairs_of(earlier, round.earlier, round)
  proved require progress.has_as_spare(round, spare)
  claim result.describes(round, progress)

  var costs = CostTable.with_none_finished(round, roster, earlier, progress)
  for at, review in progress.finished {
    invariant marks_staying(costs.stays, round, progress)
    invariant every pair: Pair {
      if pair.is_in(round) {
        is_done = progress.finished[..at].has(pair.review(round))
        costs.settled.has(pair) == (is_done and progress.is_settled(round, pair.review(round)))
      }
    }

    invariant every pair: Pair {
      if pair.is_in(round) {
        if progress.finished[..at].has(pair.review(round)) {
          if is_open(round, progress, pair.review(round)) {
            costs.listed.get(pair) == cost_of(round, progress, pair.review(round))
          }
        } else if is_allowed_in(round, costs.stays, pair) {
          is_unfinished_cost(
            costs.listed.get(pair) else free,
            round.earlier.count(other => other == pair.review(round)),
            progress.assigned.has(pair.review(round)),
          )
        }
      }
    }

    pair = roster.pair(review) else continue
    both_stay = costs.stays[pair.reviewer] and costs.stays[pair.author]
    if both_stay and not spare.has(review) {
      costs.settle(pair)
    } else if costs.stays[pair.reviewer] or costs.stays[pair.author] {
      costs.listed[pair] = Cost { lost: -1, spare: -i32(both_stay) }
    }
  }

  costs
}

// The table for a rescue, in which every finished review counts.
pub fn CostTable.with_all_settled(
  round: Round,
  roster: Roster,
  earlier: [Pair],
  progress: Progress,
) -> CostTable {
  proved require roster.describes(round) and are_pairs_of(earlier, round.earlier, round)
  claim result.describes_unfinished(round, progress)

  var costs = CostTable.with_none_finished(round, roster, earlier, progress)
  for review in progress.finished {
    invariant costs.describes_unfinished(round, progress)

    if roster.pair(review) is some(pair) { costs.settle(pair) }
  }

  costs
}

// The numbers of the members who stay, in order.
pub fn CostTable.staying(self) -> List<Size> {
  claim every member: Size {
    result.has(member) == (member < @stays.size and @stays[member])
  }

  List.filled_by(@stays.size, member => Size(member)).filter(member => @stays[member])
}

// The table as it would be if no review were finished.
fn CostTable.with_none_finished(
  round: Round,
  roster: Roster,
  earlier: [Pair],
  progress: Progress,
) -> CostTable {
  proved require roster.describes(round) and are_pairs_of(earlier, round.earlier, round)
  claim marks_staying(result.stays, round, progress) and result.settled.is_empty()
  claim has_costs(result.listed, round, result.stays, earlier, progress.assigned)

  dropouts = Set.of(progress.dropouts)
  stays = round.members.map(name => not dropouts.has(name))
  var listed = Map<Pair, Cost>()
  for at, pair in earlier {
    invariant has_costs(listed, round, stays, earlier[..at], [])

    if is_allowed(roster, stays, pair) { listed.get_or_insert(pair, free).repeats += 1 }
  }

  for at, review in progress.assigned {
    invariant has_costs(listed, round, stays, earlier, progress.assigned[..at])

    if roster.pair(review) is some(pair) and is_allowed(roster, stays, pair) {
      listed.get_or_insert(pair, free).canceled = -1
    }
  }

  CostTable { stays, settled: Set(), listed }
}

fn CostTable.settle(edit self, pair: Pair) {
  _ = @listed.swap_remove(pair)
  @settled.add(pair)
}

// Whether a review could be asked for now.
fn is_allowed(roster: Roster, stays: [Bool], pair: Pair) -> Bool {
  stays[pair.reviewer] and stays[pair.author] and roster.allows(pair.reviewer, pair.author)
}

spec fn marks_staying(stays: [Bool], round: Round, progress: Progress) -> Bool {
  stays.size == round.members.size
    and every member, name in round.members { stays[member] == not progress.dropouts.has(name) }
}

spec fn is_allowed_in(round: Round, stays: [Bool], pair: Pair) -> Bool {
  stays[pair.reviewer] and stays[pair.author] and round.permits(pair.review(round))
}

spec fn has_costs(
  costs: Map<Pair, Cost>,
  round: Round,
  stays: [Bool],
  earlier: [Pair],
  assigned: [Review],
) -> Bool {
  every pair: Pair {
    if pair.is_in(round) and is_allowed_in(round, stays, pair) {
      is_unfinished_cost(
        costs.get(pair) else free,
        earlier.count(other => other == pair),
        assigned.has(pair.review(round)),
      )
    }
  }
}

spec fn is_unfinished_cost(cost: Cost, repeats: Int, is_assigned: Bool) -> Bool {
  cost.lost == 0
    and cost.help == 0
    and cost.spare == 0
    and cost.canceled == -Int(is_assigned)
    and cost.repeats == repeats
}
