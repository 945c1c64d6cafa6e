import ../helpers { client, pair, row }

test "only a whole test can be marked, and any result can be cleared" {
  var plan = client(["AAa", "AA_", "BAA"])
  given = each(Result.all)
  plan.mark(0, given)
  expect plan.mark(1, given) fails NotWhole.partial
  expect plan.mark(2, given) fails NotWhole.forbidden(pair("B_A"))
  expect plan.results == [given, none, none]

  plan.forbid(pair("AA"))
  plan.clear_result(0)
  expect not plan.has_results()
}

test "a setting with no values doesn't keep a test from being marked" {
  var plan = client(["AAA"])
  plan.add_setting("Network")
  expect plan.mark(0, :passed) succeeds
}

test "a result stays with its row, whatever else is edited" {
  var plan = helpers.covered_client("yn")
  plan.forbid(pair("_BB"))
  plan.remove_value(Value { setting: 2, index: 0 })
  plan.remove_setting(0)
  plan.add_setting("Network")
  expect plan.rows[..2] == [row("A__"), row("BA_")]
  expect plan.results == [:passed, :failed, none, none]

  plan.remove_row(0)
  plan.add_row()
  expect plan.results == [:failed, none, none, none]
}
