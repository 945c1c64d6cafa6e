import random
import ./coverage
import ./helpers { pair, pair_set, row }

fn free(sizes: [Size]) -> Rules { Rules { sizes, forbidden: Set() } }

// Fills blank rows until every pair is covered, and returns how many that took.
fn suite_size(rules: Rules) -> Size {
  var rows = List<Row>()
  loop {
    wanted = coverage.measure(rows, rules).uncovered(rules)
    if wanted.is_empty() { return rows.size }
    rows.push(complete(pairs.blank_row(rules.sizes.size), rules, wanted))
  }
}

test "a blank takes the value that covers the most new pairs" {
  wanted = pair_set(["A_A", "A_C", "_BC", "B_B", "_AB"])
  expect complete(row("AB_"), free([2, 2, 3]), wanted) == row("ABc")
}

test "the best value is passed over if it's forbidden" {
  rules = Rules { sizes: [2, 2, 3], forbidden: pair_set(["_BC"]) }
  expect complete(row("AB_"), rules, pair_set(["A_C"])) == row("ABa")
}

test "the best value is passed over if it leads to a dead end" {
  rules = Rules { sizes: [1, 2, 2], forbidden: pair_set(["A_A", "_AB"]) }
  expect complete(row("A__"), rules, pair_set(["AA"])) == row("Abb")
}

test "a row that can't be completed is refused" {
  rules = Rules { sizes: [2, 2, 2], forbidden: pair_set(["A_A", "_AB"]) }
  expect complete(row("AA_"), rules, Set()) fails Refusal.dead_end
  expect complete(row("A_A"), rules, Set()) fails Refusal.forbidden(pair("A_A"))
}

test "a setting with no values stays blank" {
  expect complete(row("___"), free([1, 0, 1]), Set()) == row("a_a")
}

test "filling covers every pair in few rows" {
  expect suite_size(free([2, 2, 2])) == 4
  expect suite_size(free([3, 3, 3, 3])) <= 10        // The fewest possible is 9.
  expect suite_size(free(List.filled(13, 3))) <= 20  // The fewest known is 15.
}

test "a row is filled whenever it can be, and gains a pair whenever it can" (seed: u64) {
  var rng = random.new(seed)
  rules = helpers.random_rules(edit rng)
  for _ in 0..10 {
    partial = helpers.random_row(edit rng, rules)
    wanted = Set.of(pairs.pairs_among(rules.values()).filter(_ => rng.below(6) == 0))
    completions = helpers.all_completions(partial, rules)
    filled = complete(partial, rules, wanted) catch Refusal(_) {
      expect completions.is_empty()
      continue
    }

    expect completions.has(filled)
    expect gains(filled, wanted) == completions.any(other => gains(other, wanted))
  }
}

fn gains(filled: Row, wanted: Set<Pair>) -> Bool {
  wanted.any(both => pairs.has_pair(filled, both))
}
