// Facts about counting reviews, which several proofs share.

import ./cost { Aim, by_aim, zero }
import ./round { Review, has_no_duplicates }

// The same reviews, with each listed once.
pub spec fn distinct(reviews: [Review]) -> [Review] {
  claim has_no_duplicates(result)
  claim every review: Review { result.has(review) == reviews.has(review) }

  last = reviews.last() else return []
  rest = distinct(reviews[..reviews.size - 1])
  if rest.has(last) { rest } else { rest + [last] }
}

pub proof fn count_within(part: [Review], whole: [Review], is_counted: fn(Review) -> Bool) {
  require has_no_duplicates(part),
    every review in part {
      if is_counted(review) { whole.has(review) }
    }

  claim part.count(is_counted) <= whole.count(is_counted)

  pigeonhole(part.filter(is_counted), review => review, whole.filter(is_counted))
}

pub proof fn count_in_any_order(one: [Review], other: [Review], is_counted: fn(Review) -> Bool) {
  require has_no_duplicates(one), has_no_duplicates(other)
  require every review: Review { one.has(review) == other.has(review) }
  claim one.count(is_counted) == other.count(is_counted)

  count_within(one, other, is_counted)
  count_within(other, one, is_counted)
}

// A weight can be added up review by review, or key by key.
pub proof fn sum_by_key<K: Exact + Equal>(
  reviews: [Review],
  key: fn(Review) -> K,
  keys: [K],
  weight: fn(K) -> Int,
) {
  require has_no_duplicates(keys)
  claim reviews.sum(review => if keys.has(key(review)) { weight(key(review)) } else { 0 })
    == keys.sum(each => weight(each) * reviews.count(review => key(review) == each))

  if keys.last() is some(last) {
    sum_by_key(reviews, key, keys[..keys.size - 1], weight)
    sum_of_one_key(reviews, key, last, weight(last))
  }
}

proof fn sum_of_one_key<K: Exact + Equal>(
  reviews: [Review],
  key: fn(Review) -> K,
  wanted: K,
  weight: Int,
) {
  claim reviews.sum(review => if key(review) == wanted { weight } else { 0 })
    == weight * reviews.count(review => key(review) == wanted)
}

// The same, if each name that has a weight is in equally many reviews.
pub proof fn sum_of_even(
  reviews: [Review],
  key: fn(Review) -> Text,
  names: [Text],
  weight: fn(Text) -> Int,
  times: Int,
) {
  require has_no_duplicates(names), every review in reviews { names.has(key(review)) }
  require every name in names {
    weight(name) == 0 or reviews.count(review => key(review) == name) == times
  }

  claim reviews.sum(review => weight(key(review))) == names.sum(name => weight(name) * times)

  sum_by_key(reviews, key, names, weight)
}

// The reviews that two lists share have the same sum in each.
pub proof fn sum_shared(one: [Review], other: [Review], weight: fn(Review) -> Int) {
  require has_no_duplicates(one), has_no_duplicates(other)
  claim one.filter(review => other.has(review)).sum(weight)
    == other.filter(review => one.has(review)).sum(weight)

  sum_by_key(one, review => review, other, weight)
  prove every each in other { one.count(review => review == each) == Int(one.has(each)) }
  filter_sum(one, review => other.has(review), weight)
  filter_sum(other, review => one.has(review), weight)
  sum_same(
    other,
    each => weight(each) * one.count(review => review == each),
    each => if one.has(each) { weight(each) } else { 0 },
  )
}

pub proof fn count_changes_by(
  reviews: [Review],
  after: fn(Review) -> Bool,
  before: fn(Review) -> Bool,
  change: fn(Review) -> Int,
) {
  require every review in reviews { Int(after(review)) == Int(before(review)) + change(review) }
  claim reviews.count(after) == reviews.count(before) + reviews.sum(change)
}

pub proof fn same_size<T: Exact + Equal>(one: [T], other: [T]) {
  require has_no_duplicates(one), has_no_duplicates(other)
  require (every item in one { other.has(item) }), every item in other { one.has(item) }
  claim one.size == other.size

  pigeonhole(one, item => item, other)
  pigeonhole(other, item => item, one)
}

pub proof fn sum_splits<T: Exact>(
  items: [T],
  both: fn(T) -> Int,
  one: fn(T) -> Int,
  other: fn(T) -> Int,
) {
  require every item in items { both(item) == one(item) + other(item) }
  claim items.sum(both) == items.sum(one) + items.sum(other)
}

pub spec fn without(reviews: [Review], others: [Review]) -> [Review] {
  reviews.filter(review => not others.has(review))
}

// Costs that all have one sign have a sum with that sign, though their later parts may not.
pub proof fn signs_add_up<T: Exact>(items: [T], amount: fn(Aim, T) -> Int) {
  claim if (every item in items { by_aim(aim => amount(aim, item)) >= zero() }) {
    by_aim(aim => items.sum(item => amount(aim, item))) >= zero()
  }

  claim if (every item in items { by_aim(aim => amount(aim, item)) <= zero() }) {
    by_aim(aim => items.sum(item => amount(aim, item))) <= zero()
  }

  if items.size > 0 { signs_add_up(items[..items.size - 1], amount) }
}

// How much more of a weight the other reviews have, among those in which the two differ.
pub spec fn excess(ours: [Review], other: [Review], weight: fn(Review) -> Int) -> Int {
  without(other, ours).sum(weight) - without(ours, other).sum(weight)
}

// Trading reviews whose slack isn't positive for ones whose slack isn't negative never lowers it.
pub proof fn trade_gains_nothing(ours: [Review], other: [Review], slack: fn(Aim, Review) -> Int) {
  require every review in without(ours, other) { by_aim(aim => slack(aim, review)) <= zero() }
  require every review in without(other, ours) { by_aim(aim => slack(aim, review)) >= zero() }
  claim by_aim(aim => excess(ours, other, review => slack(aim, review))) >= zero()

  signs_add_up(without(ours, other), slack)
  signs_add_up(without(other, ours), slack)
}

pub proof fn sum_differs(ours: [Review], other: [Review], weight: fn(Review) -> Int) {
  require has_no_duplicates(ours), has_no_duplicates(other)
  claim other.sum(weight) - ours.sum(weight) == excess(ours, other, weight)

  sum_shared(ours, other, weight)
  filter_sum(ours, review => other.has(review), weight)
  filter_sum(other, review => ours.has(review), weight)
}

pub proof fn sum_differs_by_key(
  ours: [Review],
  other: [Review],
  key: fn(Review) -> Text,
  names: [Text],
  weight: fn(Text) -> Int,
  more: fn(Text) -> Int,
) {
  require has_no_duplicates(names),
    (every review in ours { names.has(key(review)) }),
    every review in other { names.has(key(review)) }
  require every name in names {
    more(name)
      == other.count(review => key(review) == name) - ours.count(review => key(review) == name)
  }

  claim other.sum(review => weight(key(review))) - ours.sum(review => weight(key(review)))
    == names.sum(name => weight(name) * more(name))

  sum_by_key(ours, key, names, weight)
  sum_by_key(other, key, names, weight)
  sum_splits(
    names,
    name => weight(name) * other.count(review => key(review) == name),
    name => weight(name) * ours.count(review => key(review) == name),
    name => weight(name) * more(name),
  )
}
