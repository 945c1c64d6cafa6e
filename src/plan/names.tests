import ../helpers { client, row }

test "a name is trimmed, and may be in any script" {
  var plan = client()
  plan.add_value(1, " తెలుగు\u{200c}లో ")
  expect plan.name_of(Value { setting: 1, index: 3 }) == "తెలుగు\u{200c}లో"
}

test "a name that's blank, unprintable or taken is refused" {
  var plan = client()
  expect plan.add_setting(each("", " \u{a0}")) fails BadName.blank
  expect plan.add_value(0, each("a\x1b[2J", "a\nb")) fails BadName.unprintable
  expect plan.add_setting("DEVICE") fails BadName.taken
  expect plan.add_value(0, " iphone") fails BadName.taken
  expect plan == client()
  expect plan.add_value(1, "iPhone") succeeds
}

test "a new setting is blank in every row" {
  var plan = client(["AAA"])
  plan.add_setting("Network")
  expect plan.rows == [row("AAA_")]
}

test "a name can be changed, even just in case, but not to another's" {
  var plan = client()
  plan.rename_setting(0, "DEVICE")
  plan.rename_value(Value { setting: 0, index: 1 }, "IPHONE")
  expect plan.settings[0] == Setting { name: "DEVICE", values: ["Pixel", "IPHONE"] }
  expect plan.rename_setting(0, "payment") fails BadName.taken
  expect plan.rename_value(Value { setting: 0, index: 1 }, "pixel") fails BadName.taken
}
