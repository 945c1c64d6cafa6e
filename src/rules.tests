import random
import ./helpers { pair_set, row }

fn can_complete(rules: Rules, partial: pairs.Row) -> Bool {
  var search = Search.new(rules, 100_000)
  search.can_complete(pairs.values_in(partial))
}

test "two values can rule out all of a third setting" {
  rules = Rules { sizes: [2, 2, 2], forbidden: pair_set(["A_A", "_AB"]) }
  expect not can_complete(rules, row("AA_"))
  expect can_complete(rules, row(each("AB_", "BA_", "A__", "___")))
}

test "a setting with no values is skipped" {
  expect can_complete(Rules { sizes: [1, 0], forbidden: Set() }, row("__"))
}

test "a hard search stops, and doesn't guess" {
  expect not can_complete(helpers.pigeonholes(4), [])
  expect can_complete(helpers.pigeonholes(12), []) fails OutOfSteps {}
}

test "the search agrees with trying every completion" (seed: u64) {
  var rng = random.new(seed)
  rules = helpers.random_rules(edit rng)
  for _ in 0..10 {
    partial = helpers.random_row(edit rng, rules)
    if pairs.forbidden_pair_in(partial, rules.forbidden) is not none { continue }
    expect can_complete(rules, partial) == not helpers.all_completions(partial, rules).is_empty()
  }
}
