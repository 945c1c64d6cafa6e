import ./helpers { pair_set, row }

fn measured(rows: [Str], forbidden: [Str] = []) -> Coverage {
  measure(rows.map(letters => row(letters)), pair_set(forbidden))
}

test "each row keeps the pairs that no other row has" {
  coverage = measured(["AAA", "AAb", "B_A"])
  expect coverage.covered == pair_set(["AA", "A_A", "_AA", "A_B", "_AB", "B_A"])
  expect coverage.only_in[0] == pair_set(["A_A", "_AA"])
  expect coverage.only_in[1] == pair_set(["A_B", "_AB"])
  expect coverage.only_in[2] == pair_set(["B_A"])
}

test "a row with a forbidden pair earns none of its pairs" {
  expect measured(["AAB"], forbidden: ["_AB"]).covered.is_empty()
}

test "a row isn't made redundant by one that has a forbidden pair" {
  expect not measured(["AA_", "AAB"], forbidden: ["_AB"]).is_redundant(0)
}

test "either of two equal rows is redundant, until the other is deleted" {
  expect measured(["AB", "ab"]).is_redundant(each(0, 1))
  expect not measured(["AB"]).is_redundant(0)
}

test "forbidden pairs aren't waiting to be covered" {
  values = pairs.values_in(row("AA")) + pairs.values_in(row("BB"))
  forbidden = pair_set(["BB"])
  expect measure([row("AA")], forbidden).uncovered(values, forbidden) == pair_set(["AB", "BA"])
  expect measure([], forbidden).uncovered([], forbidden).is_empty()
}
