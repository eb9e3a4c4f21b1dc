// Checks that where the rules leave a choice of who goes short, the seed makes it.

import peer_review { Count, Helpers, Progress, Round, StandIn, assign, rescue }
import random { Rng }
import /src/shorthand { names, reviews }
import ./model
import ./rescue_model { Case }
import ./samples

fn tam(limit: Size) -> Helpers { Helpers { stand_ins: [StandIn { name: "t", limit }] } }

test "six members who all reviewed a dropout are left short about equally often" {
  teams = each("ab cd ef", "abc def").words().map(team => names(team))
  done = reviews("ag bg cg dg eg fg")
  progress = Progress { assigned: done, finished: done, dropouts: ["g"] }
  var times = Map<Text, Int>()
  for seed in 0..1000 {
    round = Round { members: names("abcdefg"), reviews_each: 1, teams, seed }
    rescued = rescue(round, progress, tam(2))
    expect rescued.added.map(review => review.reviewer) == names("tt")
    expect rescued.canceled.is_empty() and rescued.short.map(short => short.reviews) == [1, 1, 1, 1]
    for short in rescued.short { times.increment(short.name) }
  }

  expect names("abcdef").all(name => 570 <= (times.get(name) else 0) <= 760)
}

test "in a class of 30 with scarce help, each team is left short about as often" {
  class = samples.in_teams(samples.class_of(30, 3), 3)
  var rng = random.new(1), stayed = [0; 10], went_short = [0; 10]
  for _ in 0..2000 {
    round = Round { ..class, seed: rng.below(1 << 60) }
    (assigned, dropouts) = (assign(round), rng.sample(class.members, 3))
    finished = assigned.filter(review => not dropouts.has(review.reviewer))
    rescued = rescue(round, Progress { assigned, finished, dropouts }, tam(4))
    for at, team in class.teams {
      stayed[at] += team.count(name => not dropouts.has(name))
      went_short[at] += rescued.short.count(short => team.has(short.name))
    }
  }

  for at, count in went_short { expect 12 * stayed[at] <= 100 * count <= 20 * stayed[at] }
}

// A random case with a large team, and work that's finished, under way or over a limit.
fn scarce_case(edit rng: Rng, size: Size, reviews_each: Size) -> Case {
  var case = samples.random_case(edit rng, size, reviews_each)
  samples.add_large_team(edit rng, edit case.round)
  allowed = case.options()
  case.progress = model.tidied(Progress {
    assigned: samples.draw(edit rng, allowed, size * reviews_each),
    finished: samples.draw(edit rng, allowed, size * reviews_each),
    dropouts: samples.draw(edit rng, case.round.members, size / 3),
  })

  case
}

fn Case.short_with(self, seed: Int) -> List<Count> {
  rescue(Round { ..@round, seed }, @progress, @helpers).short
}

test "whoever goes short in some best answer does so for some seed" {
  var rng = random.new(1), with_a_choice = 0
  for _ in 0..2000 {
    (size, reviews_each) = (rng.between(3, 7), rng.between(1, 2))
    case = scarce_case(edit rng, size, reviews_each)
    if case.options().size > 12 { continue }
    expected = Set.of(case.best_answers().map(best => best.short))
    var seen = Set<List<Count>>()
    for seed in 0..500 {
      if seen.size < expected.size { seen.add(case.short_with(seed)) }
    }

    expect seen == expected
    with_a_choice += Int(expected.size > 1)
  }

  expect with_a_choice > 20
}

// The same case, with each of its lists in the opposite order.
fn Case.backward(self) -> Case {
  var case = copy self
  case.round.members.reverse()
  case.round.teams = @round.teams.reversed().map(team => team.reversed())
  case.round.forbidden.reverse()
  case.round.earlier.reverse()
  case.progress.assigned.reverse()
  case.progress.finished.reverse()
  case.helpers.volunteers.reverse()
  case.helpers.stand_ins.reverse()
  case
}

// How many reviews each member lacks in all, over so many seeds.
fn Case.lacking(self, seeds: Size) -> Map<Text, Int> {
  var lacking = Map.of(@round.members, name => (name, 0))
  for seed in 0..seeds {
    for short in @short_with(seed) { lacking[short.name] += short.reviews }
  }

  lacking
}

// Two counts of 400 fair draws differ by about 14, and by 70 less than once in a million times.
test "nobody's place in any list makes them likelier to go short" {
  set_time_limit(120s)
  var rng = random.new(1), with_a_choice = 0
  for _ in 0..300 {
    (size, reviews_each) = (rng.between(4, 12), rng.between(1, 3))
    case = scarce_case(edit rng, size, reviews_each)

    // Most cases leave no choice, which a few seeds show.
    usual = Set.of(case.short_with(0))
    cases = [case, case.backward()]
    if cases.all(one => every seed in 0..10 { Set.of(one.short_with(seed)) == usual }) { continue }
    (forward, backward) = (cases[0].lacking(400), cases[1].lacking(400))
    for name, count in forward { expect (count - backward[name]).abs() < 70 }
    with_a_choice += 1
  }

  expect with_a_choice > 20
}
