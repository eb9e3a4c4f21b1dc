// Checks a shortage's names and numbers. That `available` is a limit is proved, so what this adds
// is that the members could really give that many.

import graph
import peer_review { Progress, Round, Shortage }
import ./model

pub fn check(round: Round, progress: Progress, shortage: Shortage) {
  staying = model.staying(round, progress)
  expect shortage.members == staying.filter(name => shortage.members.has(name))
  expect shortage.needed == shortage.members.size * round.reviews_each
  expect shortage.available < shortage.needed
  expect shortage.available == most_given(round, progress, shortage.members)
}

// The most reviews that a group could give if any of them would do any number, as a maximum flow.
// A review of a dropout flows on through one by a dropout.
fn most_given(round: Round, progress: Progress, group: [Text]) -> Int {
  (staying, fixed) = (model.staying(round, progress), model.fixed(round, progress))
  (source, sink, dropouts) = (staying.size, staying.size + 1, staying.size + 2)
  var edges = List<(Int, Int)>(), capacities = List<u32>()
  for review in model.options(round, progress) {
    is_by_group = group.has(review.reviewer)
    if not fixed.has(review) and (is_by_group or progress.dropouts.has(review.reviewer)) {
      edges.push(
        (if is_by_group { source } else { dropouts }, staying.find(review.author) else dropouts)
      )
      capacities.push(1)
    }
  }

  for at, name in staying {
    edges.push((at, sink))
    capacities.push(u32(round.reviews_each - model.received(fixed, name)))
  }

  network = graph.Network.from_edges(dropouts + 1, edges) else panic("the nodes are in range")
  fixed.count(review => group.has(review.reviewer))
    + network.max_flow(source, sink, capacities).total
}
