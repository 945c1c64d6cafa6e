import ../helpers { client, row }

test "filling aims at the pairs that other rows leave" {
  var plan = client(["AAA", "ABB", "A__"])
  plan.fill_row(2)
  expect plan.rows[2][..2] == row("Ac")
}

test "a row with a forbidden pair doesn't count as having covered anything" {
  var plan = client(["BAA", "BBB", "BCB", "B_B"])
  plan.fill_row(3)
  expect plan.rows[3] == row("BaB")
}

test "clearing the filled cells keeps the typed ones" {
  var plan = client(["aBb", "aaa"])
  plan.clear_filled_cells(0)
  expect plan.rows == [row("_B_"), row("aaa")]
}
