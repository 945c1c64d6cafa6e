import ./helpers { client, pair, row }

test "a name is trimmed, and may be in any script" {
  var plan = client()
  plan.add_value(1, " తెలుగు\u{200c}లో ")
  expect plan.name_of(Value { setting: 1, index: 3 }) == "తెలుగు\u{200c}లో"
}

test "a name that's blank, unprintable or taken is refused" {
  var plan = client()
  expect plan.add_setting(each("", " \u{a0}")) fails BadName.blank
  expect plan.add_value(0, each("a\x1b[2J", "a\nb")) fails BadName.unprintable
  expect plan.add_setting("DEVICE") fails BadName.taken
  expect plan.add_value(0, " iphone") fails BadName.taken
  expect plan == client()
  expect plan.add_value(1, "iPhone") succeeds
}

test "a new setting is blank in every row" {
  var plan = client(["AAA"])
  plan.add_setting("Network")
  expect plan.rows == [row("AAA_")]
}

test "a pair can be allowed again" {
  var plan = client()
  plan.allow(pair("B_A"))
  expect plan == client(forbidden: [])
}

test "filling aims at the pairs that other rows leave" {
  var plan = client(["AAA", "ABB", "A__"])
  plan.fill_row(2)
  expect plan.rows[2][..2] == row("Ac")
}

test "a row with a forbidden pair doesn't count as having covered anything" {
  var plan = client(["BAA", "BBB", "BCB", "B_B"])
  plan.fill_row(3)
  expect plan.rows[3] == row("BaB")
}

test "clearing the filled cells keeps the typed ones" {
  var plan = client(["aBb", "aaa"])
  plan.clear_filled_cells(0)
  expect plan.rows == [row("_B_"), row("aaa")]
}
