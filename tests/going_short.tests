// Checks that where the rules leave a choice of who goes short, the seed makes it.

import peer_review { Helpers, Progress, Review, Round, StandIn, assign, rescue }
import random
import /src/shorthand { names, reviews }

fn tam(limit: Size) -> Helpers { Helpers { stand_ins: [StandIn { name: "t", limit }] } }

test "six members who all reviewed a dropout are left short about equally often" {
  teams = each("ab cd ef", "abc def").words().map(team => names(team))
  done = reviews("ag bg cg dg eg fg")
  progress = Progress { assigned: done, finished: done, dropouts: ["g"] }
  var times = Map<Text, Int>()
  for seed in 0..1000 {
    round = Round { members: names("abcdefg"), reviews_each: 1, teams, seed }
    rescued = rescue(round, progress, tam(2))
    expect rescued.added.map(review => review.reviewer) == names("tt")
    expect rescued.canceled.is_empty() and rescued.short.map(short => short.reviews) == [1, 1, 1, 1]
    for short in rescued.short { times.increment(short.name) }
  }

  expect names("abcdef").all(name => 570 <= (times.get(name) else 0) <= 760)
}

test "in a class of 30 with scarce help, each team is left short about as often" {
  members = List.filled_by(30, number => "m{number}")
  teams = members.chunks(3).map(team => copy team)
  var rng = random.new(1), stayed = [0; 10], went_short = [0; 10]
  for _ in 0..2000 {
    round = Round { members, reviews_each: 3, teams, seed: rng.below(1 << 60) }
    (assigned, dropouts) = (assign(round), rng.sample(members, 3))
    finished = assigned.filter(review => not dropouts.has(review.reviewer))
    rescued = rescue(round, Progress { assigned, finished, dropouts }, tam(4))
    for at, team in teams {
      stayed[at] += team.count(name => not dropouts.has(name))
      went_short[at] += rescued.short.count(short => team.has(short.name))
    }
  }

  for at, count in went_short { expect 12 * stayed[at] <= 100 * count <= 20 * stayed[at] }
}
