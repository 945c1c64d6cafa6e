import ./helpers { pair, pair_set, row }

test "a pair is the same whichever value comes first" (a: Value, b: Value) {
  expect Pair.between(a, b) == Pair.between(b, a)
  expect (Pair.between(a, b) is none) == (a.setting == b.setting)
}

test "a row's pairs come from its typed and filled cells" {
  expect pairs_among(values_in(row("A_bC"))) == pair_set(["A_B", "A__C", "__BC"]).keys()
  expect pairs_among(values_in(row("_A_"))).is_empty()
}

test "a forbidden pair is found only if the row has both of its values" {
  forbidden = pair_set(["A_B", "_CC"])
  expect forbidden_pair_in(row("AAb"), forbidden) == pair("A_B")
  expect forbidden_pair_in(row(each("AC_", "BAB", "___")), forbidden) is none
}
