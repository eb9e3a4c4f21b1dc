// The pairs of members who may not review each other, by their numbers.
//
// A round may forbid millions of pairs, and a search asks about each again and again. So one
// member's partners are kept as bits, 64 to a word, which lets a set of that size stay in the
// cache.

pub type Forbidden {
  // By the higher member of a pair, and which 64 members the lower one is among.
  words: Map<(Size, Size), u64>,
  partner_counts: List<Int>,
}

pub fn Forbidden.new(size: Size) -> Forbidden {
  claim every one: Size, other: Size { not result.has(one, other) }

  Forbidden { words: Map(), partner_counts: List.filled(size, 0) }
}

pub fn Forbidden.has(self, one: Size, other: Size) -> Bool {
  (low, high) = (min(one, other), max(one, other))
  ((@words.get((high, low / 64)) else 0) & bit_for(low)) != 0
}

pub fn Forbidden.add(edit self, one: Size, other: Size) {
  claim every first: Size, second: Size {
    is_added = (first == one and second == other) or (first == other and second == one)
    @has(first, second) == (is_added or (old self).has(first, second))
  }

  (low, high) = (min(one, other), max(one, other))
  edit word = @words.get_or_insert((high, low / 64), 0)
  if (word & bit_for(low)) == 0 {
    word |= bit_for(low)
    @partner_counts[one] += 1
    if other != one { @partner_counts[other] += 1 }
  }
}

// How many of the pairs a member is in.
pub fn Forbidden.count_for(self, member: Size) -> Int { @partner_counts[member] }

pub fn bit_for(number: Size) -> u64 { u64(1) << (number % 64) }
