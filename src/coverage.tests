import random
import ./helpers { pair_set, row }

fn measured(rows: [Str], forbidden: [Str] = []) -> Coverage {
  sizes = rows[0].bytes.map(_ => Size(2))
  measure(rows.map(letters => row(letters)), Rules { sizes, forbidden: pair_set(forbidden) })
}

test "each row keeps the pairs that no other row has" {
  coverage = measured(["AAA", "AAb", "B_A"])
  expect coverage.covered == pair_set(["AA", "A_A", "_AA", "A_B", "_AB", "B_A"])
  expect coverage.only_in[0] == pair_set(["A_A", "_AA"])
  expect coverage.only_in[1] == pair_set(["A_B", "_AB"])
  expect coverage.only_in[2] == pair_set(["B_A"])
}

test "a row with a forbidden pair earns none of its pairs" {
  expect measured(["AAB"], forbidden: ["_AB"]).covered.is_empty()
}

test "a row isn't made redundant by one that has a forbidden pair" {
  expect not measured(["AA_", "AAB"], forbidden: ["_AB"]).is_redundant(0)
}

test "a row that can't be completed earns nothing, and makes no other row redundant" {
  coverage = measured(["AAA_", "_AA_"], forbidden: ["A__A", "_A_B"])
  expect coverage.covered == pair_set(["_AA"])
  expect coverage.only_in == [Set(), pair_set(["_AA"])]
}

test "either of two equal rows is redundant, until the other is deleted" {
  expect measured(["AB", "ab"]).is_redundant(each(0, 1))
  expect not measured(["AB"]).is_redundant(0)
}

test "forbidden pairs aren't waiting to be covered" {
  rules = Rules { sizes: [2, 2], forbidden: pair_set(["BB"]) }
  expect measure([row("AA")], rules).uncovered(rules) == pair_set(["AB", "BA"])
  expect measure([], rules).uncovered(Rules { ..rules, sizes: [] }).is_empty()
}

// The fewer values a row has, the harder the search, so these rows fall on both sides of its limit.
test "when the search gives up on some rows, no row changes what another earns" (seed: u64) {
  var rng = random.new(seed)
  rules = helpers.pigeonholes_with_spare()
  rows = List.filled_by(4, _ => {
    letters = "ABCDEFGH"[..rng.below(9)].pad_end(12, '_')
    row(letters + if rng.below(2) == 0 { "L" } else { "M" })
  })

  all = measure(rows, rules)
  at = rng.below(rows.size)
  rest = measure((rows[..at] + rows[at + 1..]).reversed(), rules)
  expect rest.verdicts.reversed() == all.verdicts[..at] + all.verdicts[at + 1..]
  expect rest.covered == all.covered.difference(all.only_in[at])
  expect all.is_redundant(at) == (rest.covered == all.covered)
  expect all.covered.all(both => both.second != pairs.Value { setting: 12, index: 11 })
}
