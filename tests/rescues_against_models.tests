// Compares small rescues with a search of every answer, and larger ones with a least-cost flow.

import graph
import peer_review { Helpers, Progress, Rescue, Review, Round, StandIn, Volunteer, rescue }
import random { Rng }
import ./model
import ./rescue_model { Case }
import ./samples

fn check(untidy: Case, least_harm: fn(Case) -> List<Int>) -> Rescue {
  case = Case { ..untidy, progress: model.tidied(untidy.progress) }
  rescued = rescue(untidy.round, untidy.progress, untidy.helpers)
  expect case.answer(rescued.reviews) == rescued
  expect case.harm(rescued.reviews) == least_harm(case)

  // With nothing new to mend, another rescue changes nothing, whatever its seed.
  reseeded = Round { ..case.round, seed: case.round.seed + 1 }
  again = rescue(reseeded, Progress { ..case.progress, assigned: rescued.reviews }, case.helpers)
  expect again == Rescue { ..rescued, added: [], canceled: [] }
  rescued
}

// Each new review is a unit of flow, and as many flow as can. Each weight is more than the lesser
// costs of any one cycle can add up to.
fn harm_of_best_flow(case: Case) -> List<Int> {
  (level, canceled, help, ahead) = (400_000_000, 2_000_000, 500_000, 10_000)
  (everyone, options, finished) = (case.everyone(), case.options(), case.progress.finished)
  numbers = Map.of(everyone, name => (name, everyone.find(name) else panic("it's listed")))
  (source, sink) = (2 * everyone.size, 2 * everyone.size + 1)
  var edges =
    options.map(review => (Int(numbers[review.reviewer]), everyone.size + numbers[review.author]))
  var costs = options.map(review => {
    repeats = case.round.earlier.count(other => other == review)
    u32(canceled * Int(not case.progress.assigned.has(review)) + repeats)
  })

  for at, name in everyone {
    for count in model.given(finished, name)..case.limit(name) {
      edges.push((source, at))
      (before, after) = (case.help(name, count), case.help(name, count + 1))
      costs.push(u32(help * (after - before) + ahead * before))
    }

    for count in model.received(finished, name)..case.round.reviews_each {
      edges.push((everyone.size + at, sink))
      costs.push(u32(level * count))
    }
  }

  network = graph.Network.from_edges(sink + 1, edges) else panic("the nodes are in range")
  flow = network.min_cost_flow(source, sink, List.filled(edges.size, u32(1)), costs, options.size)
  var chosen = copy finished
  for at, review in options {
    if flow.edge_flows[at] == 1 { chosen.push(review) }
  }

  case.harm(chosen)
}

// A random case, some of whose earlier reviews are by or of the stand-ins.
fn case_with_past(edit rng: Rng, size: Size, reviews_each: Size) -> Case {
  var case = samples.random_case(edit rng, size, reviews_each)
  everyone = case.everyone()
  for stand_in in case.helpers.stand_ins {
    for other in samples.draw(edit rng, everyone, 2 * size) {
      case.round.earlier.push(Review { reviewer: stand_in.name, author: other })
      case.round.earlier.push(Review { reviewer: other, author: stand_in.name })
    }
  }

  case
}

test "no answer beats a rescue of up to four members" {
  var rng = random.new(each(1..=3)), short = 0, helped = 0, plain = 0
  for _ in 0..300 {
    (size, reviews_each) = (rng.between(1, 4), rng.between(0, 3))
    var case = case_with_past(edit rng, size, reviews_each)
    case.progress = samples.untidy_progress(edit rng, case.round, case.helpers)
    rescued = check(case, small => small.least_harm())
    short += Int(not rescued.short.is_empty())
    helped += Int(not rescued.help.is_empty())
    plain += Int(rescued.short.is_empty() and rescued.help.is_empty())
  }

  expect short > 50 and helped > 50 and plain > 50
}

test "every set of reviews that three members and a stand-in could have finished" {
  round = Round { members: ["a", "b", "c"], reviews_each: each(1..=2) }
  helpers = Helpers {
    volunteers: [Volunteer { name: "a", additional: 1 }],
    stand_ins: [StandIn { name: "t", limit: 1 }],
  }

  var case = Case { round, progress: Progress {}, helpers }
  pairs = case.options()
  case.progress = Progress { assigned: pairs, dropouts: [each("a", "b", "t")] }
  for bits in 0..1 << pairs.size {
    case.progress.finished = []
    for at, review in pairs {
      if (bits >> at) % 2 == 1 { case.progress.finished.push(review) }
    }

    _ = check(case, small => small.least_harm())
  }
}

test "rescues of up to 30 members, through one wave of dropouts after another" (seed: Int) {
  var rng = random.new(seed), ever_assigned = Set<Review>()
  (size, reviews_each) = (rng.between(5, 30), rng.between(1, 5))
  var case = case_with_past(edit rng, size, reviews_each)
  for _ in 0..4 {
    case.progress.assigned = check(case, harm_of_best_flow).reviews

    // A review may be finished though it has been canceled, and the number may change.
    ever_assigned.extend(case.progress.assigned)
    case.progress.finished += rng.sample(ever_assigned.keys(), rng.below(ever_assigned.size + 1))
    case.progress.dropouts += samples.draw(edit rng, case.everyone(), 1 + size / 4)
    if rng.chance(0.2) { case.round.reviews_each = rng.between(1, 5) }
  }
}

// One large team leaves most of the work to the stand-ins, who have conflicts and pasts of their
// own.
test "much help is shared among many helpers, some of whom join late" (seed: Int) {
  var rng = random.new(seed)
  (size, reviews_each) = (rng.between(5, 30), rng.between(1, 3))
  var case = case_with_past(edit rng, size, reviews_each)
  members = copy case.round.members
  samples.add_large_team(edit rng, edit case.round)
  for number in 0..6 {
    (name, may_not_review) = ("late {number}", samples.draw(edit rng, members, 2 * size))
    case.helpers.stand_ins.push(StandIn { name, limit: rng.below(2 * size), may_not_review })
    for author in samples.draw(edit rng, members, 2 * size) {
      case.round.earlier.push(Review { reviewer: name, author })
    }

    if number % 2 == 1 {
      reviews = check(case, harm_of_best_flow).reviews
      case.progress.assigned = rng.sample(reviews, rng.below(reviews.size + 1))
      case.progress.finished += samples.draw(edit rng, reviews, reviews.size / 4)
    }
  }
}

test "a rescue copes with progress that no assignment led to" (seed: Int) {
  var rng = random.new(seed)
  (size, reviews_each) = (rng.between(5, 20), rng.between(1, 6))
  var case = case_with_past(edit rng, size, reviews_each)
  case.progress = samples.untidy_progress(edit rng, case.round, case.helpers)
  _ = check(case, harm_of_best_flow)
}

// The search charges for more than four missing reviews in coarse steps at first.
test "authors may be short by many reviews, and by different numbers" (seed: Int) {
  var rng = random.new(seed)
  (size, reviews_each) = (rng.between(5, 16), rng.between(6, 10))
  var case = case_with_past(edit rng, size, reviews_each)
  samples.add_large_team(edit rng, edit case.round)
  case.progress = samples.untidy_progress(edit rng, case.round, case.helpers)
  case.progress.finished = rng.sample(case.progress.finished, rng.below(2 * size))
  _ = check(case, harm_of_best_flow)
}
