import random
import ./cost { Cost }
import ./roster { Roster }
import ./round { Round }
import ./shorthand { names }

const three = Round { members: names("abc"), reviews_each: 0 }

// The reviews of a balanced network, in the members' order.
fn balanced(edit network: Network) -> List<(Size, Size)> {
  expect chains.balance(edit network) == :balanced
  network.reviews().map(pair => (pair.reviewer, pair.author)).sorted()
}

test "a reviewer is excused from what no author takes" {
  (roster, circle) = (Roster.of(three), [Size(0), 1, 2])
  var rng = random.new(0), network = Network.new(roster, circle, 0, edit rng)
  network.raise_numbers(0, 3, 0)
  offer_excuse(edit network, 0, 3)
  network.raise_numbers(1, 0, 1)
  expect balanced(edit network) == [(0, 1)]
}

test "the reviewer whose excuse is worth more gives nothing" {
  (roster, circle) = (Roster.of(three), [Size(0), 1, 2])
  var rng = random.new(0), network = Network.new(roster, circle, 0, edit rng), leeway = Leeway()
  helper = each(0, 1)
  for reviewer in 0..2 { network.raise_numbers(reviewer, 2, 0) }
  leeway.offer_help(edit network, helper, 2, 0)
  offer_excuse(edit network, 1 - helper, 2)
  network.raise_numbers(2, 0, 1)
  expect balanced(edit network) == [(1 - helper, 2)]
}

test "one review goes to the author who would lack the most, even if another is under way" {
  (roster, circle) = (Roster.of(three), [Size(0), 1, 2])
  var rng = random.new(0), network = Network.new(roster, circle, 0, edit rng), leeway = Leeway()
  network.raise_numbers(0, 1, 0)
  for author in 1..=2 {
    network.raise_numbers(author, 0, author)
    leeway.offer_shortfall(edit network, author, author, 0)
  }

  network.offer(Pair { reviewer: 0, author: 1 }, Cost { canceled: -1 })
  expect balanced(edit network) == [(0, 2)]
}
