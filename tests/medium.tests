// Compares the package with the graph library's least-cost flow, on rounds that are too large to
// search in full, and that have long chains and many different prices.

import graph
import peer_review { Progress, Review, Round, Shortage, assign, repair }
import random
import ./model
import ./samples
import ./shortages

// The best assignment, or none if there's none. Each review that's still to give is a unit of flow.
fn best_assignment(round: Round, progress: Progress) -> List<Review>? {
  members = model.staying(round, progress)
  fixed = model.fixed(round, progress)
  options = model.options(round, progress).filter(review => not fixed.has(review))
  (source, sink, dropouts) = (2 * members.size, 2 * members.size + 1, 2 * members.size + 2)
  var edges = options.map(review => {
    author = members.find(review.author).map(at => members.size + at)
    (members.find(review.reviewer) else dropouts, author else dropouts)
  })

  var capacities = List.filled(edges.size, u32(1))
  var costs = options.map(review => u32(cost(round, progress, review)))
  for at, name in members {
    edges += [(source, at), (members.size + at, sink)]
    capacities.push(u32(round.reviews_each - model.given(fixed, name)))
    capacities.push(u32(round.reviews_each - model.received(fixed, name)))
    costs += [0, 0]
  }

  network = graph.Network.from_edges(dropouts + 1, edges) else panic("the nodes are in range")
  needed = members.size * round.reviews_each - fixed.size
  flow = network.min_cost_flow(source, sink, capacities, costs, needed)
  if flow.total < needed { return none }
  var chosen = copy fixed
  for at, review in options {
    if flow.edge_flows[at] == 1 { chosen.push(review) }
  }

  chosen
}

// Each weight is more than all the lesser costs of a sample can add up to. A unit of flow pays for
// each of the two finished reviews that it could count and doesn't, and for keeping none that's
// under way. It passes through one review, or through two by way of the dropouts.
fn cost(round: Round, progress: Progress, review: Review) -> Int {
  (extra, canceled) = (100_000_000, 10_000)
  if model.dropouts_in(progress, review) == 1 { return canceled / 2 }
  if progress.finished.has(review) { return extra + canceled }
  repeats = round.earlier.count(other => other == review)
  2 * extra + canceled * Int(not progress.assigned.has(review)) + repeats
}

// Returns whether there's an assignment, and if so moves the progress on to it.
fn check(round: Round, edit progress: Progress) -> Bool {
  best = best_assignment(round, progress)
  repaired = repair(round, progress) catch Shortage(shortage) {
    expect best is none
    shortages.check(round, progress, shortage)
    return false
  }

  expect model.harm(round, progress, repaired.counted)
    == best.map(reviews => model.harm(round, progress, reviews))
  expect repaired.counted == model.in_order(round, repaired.counted)
  progress.assigned = repaired.all()

  // With nothing new to mend, another repair changes nothing.
  again = repair(round, progress)
  expect again.added.is_empty() and again.canceled.is_empty()
  expect model.harm(round, progress, again.counted) == model.harm(round, progress, repaired.counted)
  true
}

test "rounds of up to 30 members, through one wave of dropouts after another" (seed: Int) {
  var rng = random.new(seed), progress = Progress {}
  (size, reviews_each) = (rng.between(6, 30), rng.between(1, 5))
  var round = samples.random_round(edit rng, size, reviews_each)
  for wave in 0..4 {
    if not check(round, edit progress) { return }
    if wave == 0 { expect assign(round) == progress.assigned }
    next = samples.random_progress(edit rng, round, progress.assigned)
    for review in next.finished { _ = progress.finished.push_unique(review) }
    progress.dropouts += next.dropouts
  }
}

test "notices cross with work, and the number of reviews changes" (seed: Int) {
  var rng = random.new(seed), progress = Progress {}, ever_assigned = Set<Review>()
  (size, reviews_each) = (rng.between(6, 30), rng.between(1, 5))
  var round = samples.random_round(edit rng, size, reviews_each)
  for _ in 0..4 {
    if not check(round, edit progress) { return }
    ever_assigned.extend(progress.assigned)
    next = samples.random_progress(edit rng, round, ever_assigned.keys())
    for review in next.finished { _ = progress.finished.push_unique(review) }
    progress.dropouts += next.dropouts
    if rng.chance(0.3) { round.reviews_each = rng.between(1, 5) }
  }
}

test "a repair copes with any assignment, however uneven or conflicted" (seed: Int) {
  var rng = random.new(seed)
  (size, reviews_each) = (rng.between(6, 20), rng.between(1, 4))
  round = samples.random_round(edit rng, size, reviews_each)
  pairs =
    round.members.flat_map(reviewer => round.members.map(author => Review { reviewer, author }))
  var progress = Progress {
    assigned: rng.sample(pairs, rng.below(2 * size * reviews_each)),
    dropouts: rng.sample(round.members, rng.below(3)),
  }

  _ = check(round, edit progress)
}

test "a repair copes with finished reviews that no assignment asked for" (seed: Int) {
  var rng = random.new(seed)
  (size, reviews_each) = (rng.between(4, 20), rng.between(1, 4))
  round = samples.random_round(edit rng, size, reviews_each)
  var progress = model.tidied(samples.untidy_progress(edit rng, round, has_mistakes: true))
  while not model.mistakes(round, progress).is_empty() {
    progress = model.tidied(samples.untidy_progress(edit rng, round, has_mistakes: true))
  }

  _ = check(round, edit progress)
}
