// Numbers a round's members by their positions, and answers quickly who may review whom.

import random { Rng }
import ./forbidden { Forbidden, bit_for }
import ./round { InputError, Review, Round, has_no_duplicates }

// A review, by the numbers of its members.
pub data Pair { reviewer: Size, author: Size }

pub spec fn Pair.review(self, round: Round) -> Review {
  Review { reviewer: round.members[@reviewer], author: round.members[@author] }
}

pub spec fn Pair.is_in(self, round: Round) -> Bool {
  @reviewer < round.members.size and @author < round.members.size
}

// Whether the pairs are just those of the reviews that are between members, each as many times.
pub spec fn are_pairs_of(pairs: [Pair], reviews: [Review], round: Round) -> Bool {
  (every pair in pairs { pair.is_in(round) }) and every pair: Pair {
    if pair.is_in(round) {
      pairs.count(other => other == pair) == reviews.count(other => other == pair.review(round))
    }
  }
}

pub type Roster {
  numbers: Map<Text, Size>,
  // For each member, the positions of their teams in the round.
  teams_of: List<List<Size>>,
  // For each member, a bit for each of their teams, though many teams share one. That shows of most
  // pairs that they aren't teammates, without reading two lists that are far apart in memory.
  team_bits: List<u64>,
  team_sizes: List<Size>,
  forbidden: Forbidden,
}
  claim every teams in @teams_of { teams.is_sorted() }
  claim @team_bits.size == @teams_of.size
  claim every member, teams in @teams_of { has_bits(@team_bits[member], teams) }

pub fn Roster.of(round: Round) -> Roster fails InputError {
  claim succeeds == round.is_well_formed()
  claim if succeeds { result.describes(round) }

  numbers = number_members(round.members)
  teams_of = index_teams(round, numbers)
  Roster {
    team_bits: teams_of.map(teams => bits_of(teams)),
    teams_of,
    team_sizes: round.teams.map(team => team.size),
    forbidden: index_forbidden(round, numbers),
    numbers,
  }
}

pub fn Roster.size(self) -> Size { @teams_of.size }

pub fn Roster.find(self, name: Str) -> Size? { @numbers.get(name) }

pub fn Roster.require_member(self, name: Str) fails InputError {
  if @find(name) is none { fail :unknown_member(name) }
}

// It's none unless both are members.
pub fn Roster.pair(self, review: Review) -> Pair? {
  Pair { reviewer: try @find(review.reviewer), author: try @find(review.author) }
}

// The round's earlier reviews between members, in their order. Looking up so many names is slow, so
// a call does it once, for both its costs and its random numbers.
pub fn Roster.earlier_pairs(self, round: Round) -> List<Pair> {
  proved require @describes(round)
  claim are_pairs_of(result, round.earlier, round)

  var pairs = List<Pair>()
  for at, review in round.earlier {
    invariant are_pairs_of(pairs, round.earlier[..at], round)

    if @pair(review) is some(pair) { pairs.push(pair) }
  }

  pairs
}

pub fn Roster.is_in_team(self, member: Size, team: Size) -> Bool {
  claim result == @teams_of[member].has(team)

  teams = @teams_of[member]
  teams.get(teams.partition_point(other => other < team)) == team
}

pub spec fn Roster.are_teammates(self, one: Size, other: Size) -> Bool {
  one < @size() and other < @size() and any team in @teams_of[one] { @teams_of[other].has(team) }
}

pub fn Roster.teams(self, member: Size) -> [Size] { @teams_of[member] }

// The teams of whichever member is in fewer, which include all that they share. A mentor may be in
// thousands, and going through those for each member would take quadratic time.
pub fn Roster.fewer_teams(self, one: Size, other: Size) -> [Size] {
  if @teams(one).size <= @teams(other).size { @teams(one) } else { @teams(other) }
}

pub fn Roster.forbidden_count(self, member: Size) -> Int { @forbidden.count_for(member) }

// For each member, how many of these authors are outside whichever of their teams has the most.
pub fn Roster.count_outsiders(self, authors: [Size]) -> List<Int> {
  var inside = List.filled(@team_sizes.size, 0)
  for author in authors {
    for team in @teams(author) { inside[team] += 1 }
  }

  @teams_of.map(teams => authors.size - (teams.map(team => inside[team]).max() else 0))
}

// Puts teammates next to each other. Where teams overlap, the largest stay together.
pub fn Roster.grouped_by_team(self, members: [Size]) -> List<Size> {
  claim is_permutation(result, members)

  members.sorted_by(member => @teams_of[member].map(team => (-@team_sizes[team], team)).sorted())
}

// The same, but the teams come in a random order, and so do the members of each.
pub fn Roster.shuffled_by_team(self, members: [Size], edit rng: Rng) -> List<Size> {
  lots = List.filled_by(@team_sizes.size, _ => rng.next())
  var keyed = members.map(member => {
    largest_first = @teams(member).sorted_by(team => (-@team_sizes[team], lots[team]))
    key = largest_first.map(team => lots[team]) + [rng.next()]

    // The first lot settles most comparisons, without a look at the list.
    (key[0], key, member)
  })

  keyed.sort()
  keyed.map(((_, _, member)) => member)
}

pub fn Roster.allows(self, reviewer: Size, author: Size) -> Bool {
  require reviewer < @size() and author < @size()
  claim every round: Round {
    if @describes(round) {
      result == round.allows(round.members[reviewer], round.members[author])
    }
  }

  reviewer != author
    and not @share_a_team(reviewer, author)
    and not @forbidden.has(reviewer, author)
}

// The same by name. It's false unless both are members.
pub fn Roster.permits(self, reviewer: Str, author: Str) -> Bool {
  @find(reviewer) is some(one) and @find(author) is some(other) and @allows(one, other)
}

fn Roster.share_a_team(self, one: Size, other: Size) -> Bool {
  require one < @size() and other < @size()
  claim result == @are_teammates(one, other)

  (@team_bits[one] & @team_bits[other]) != 0
    and @fewer_teams(one, other).any(team => @is_in_team(one, team) and @is_in_team(other, team))
}

fn bits_of(teams: [Size]) -> u64 {
  claim has_bits(result, teams)

  var bits = u64(0)
  for team in teams { bits |= bit_for(team) }

  bits
}

spec fn has_bits(bits: u64, teams: [Size]) -> Bool {
  every team in teams { (bits & bit_for(team)) != 0 }
}

fn number_members(members: [Text]) -> Map<Text, Size> fails InputError {
  claim succeeds == has_no_duplicates(members)
  claim if succeeds { is_numbering(result, members) }

  var numbers = Map<Text, Size>()
  for number, name in members {
    invariant is_numbering(numbers, members[..number])

    if numbers.put(name, number) is not none { fail :duplicate_member(name) }
  }

  numbers
}

// An unknown name is refused, here and in a forbidden pair, since a misspelling would otherwise
// let a conflict through.
fn index_teams(round: Round, numbers: Map<Text, Size>) -> List<List<Size>> fails InputError {
  proved require is_numbering(numbers, round.members)
  claim succeeds == round.has_known_teams()
  claim if succeeds { is_team_index(result, round.members, round.teams) }
  claim if succeeds {
    every teams in result { teams.is_sorted() }
  }

  var teams_of = List.filled(round.members.size, List<Size>())
  for team, names in round.teams {
    for at, name in names {
      invariant is_team_index(teams_of, round.members, round.teams[..team] + [names[..at]])

      member = numbers.get(name) else fail :unknown_member(name)
      teams_of[member].push(team)
    }
  }

  teams_of
}

fn index_forbidden(round: Round, numbers: Map<Text, Size>) -> Forbidden fails InputError {
  proved require is_numbering(numbers, round.members)
  claim succeeds == round.has_known_pairs()
  claim if succeeds { is_pair_index(result, round.members, round.forbidden) }

  var pairs = Forbidden(round.members.size)
  for at, (one, other) in round.forbidden {
    invariant is_pair_index(pairs, round.members, round.forbidden[..at])

    first = numbers.get(one) else fail :unknown_member(one)
    second = numbers.get(other) else fail :unknown_member(other)
    pairs.add(first, second)
  }

  pairs
}

pub spec fn Roster.describes(self, round: Round) -> Bool {
  is_numbering(@numbers, round.members)
    and is_team_index(@teams_of, round.members, round.teams)
    and is_pair_index(@forbidden, round.members, round.forbidden)
}

spec fn is_numbering(numbers: Map<Text, Size>, members: [Text]) -> Bool {
  (every number, name in members { numbers.get(name) == number })
    and every name, number in numbers { number < members.size and members[number] == name }
}

spec fn is_team_index(teams_of: [List<Size>], members: [Text], teams: [[Text]]) -> Bool {
  teams_of.size == members.size and every member, name in members {
    (every team in teams_of[member] { team < teams.size and teams[team].has(name) })
      and every team, names in teams {
        if names.has(name) { teams_of[member].has(team) }
      }
  }
}

spec fn is_pair_index(pairs: Forbidden, members: [Text], named: [(Text, Text)]) -> Bool {
  every first, one in members {
    every second, other in members {
      pairs.has(first, second) == (named.has((one, other)) or named.has((other, one)))
    }
  }
}
