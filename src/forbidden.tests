type Member = Int where 0 <= it < 200

test "it has just the pairs that were added, both ways round" (pairs: List<(Member, Member)>) {
  var forbidden = Forbidden(200)
  for (one, other) in pairs { forbidden.add(one, other) }
  for (one, _) in pairs {
    partners = List.filled_by(200, other => Size(other)).filter(other => forbidden.has(one, other))
    expected = pairs.flat_map(pair => [pair, (pair.1, pair.0)]).filter(pair => pair.0 == one)
    expect Set.of(partners) == Set.of(expected.map(pair => Size(pair.1)))
    expect forbidden.count_for(one) == partners.size
  }
}
