const keys: List<Text> = ["a", "b", "ab", "ba", "aba"]

// Enough texts to tell any two patterns with those keys apart.
fn values() -> List<Text> {
  keys.flat_map(first => keys.flat_map(last => [
    first,
    "{first}-",
    "-{last}",
    "-{first}-",
    "{first}-{last}",
  ]))
}

test "implication and exclusion are found exactly when they hold" {
  a = Pattern { kind: each(Kind.all), text: each(keys) }
  b = Pattern { kind: each(Kind.all), text: each(keys) }
  expect a.implies(b) == values().all(value => not a.accepts(value) or b.accepts(value))
  expect a.excludes(b) == not values().any(value => a.accepts(value) and b.accepts(value))
}
