import ./driver { Driver, down, escape }
import ./helpers { client, pair_set }
import ./plan { Plan }

test "a pair is chosen by typing or by the arrows, in either order" {
  var driver = Driver.new(client(forbidden: []))
  expect driver.press("2aupi\r").contains("Forbid Payment=UPI with")
  expect driver.press("{down}\r").contains("Device=iPhone + Payment=UPI")
  expect driver.plan() == client()
}

test "the second value can't be from the first one's setting" {
  var driver = Driver.new(client(forbidden: []))
  expect driver.press("2apixel\riphone\r").contains("Nothing matches")
  expect not driver.press(escape).contains("Nothing matches")
  expect driver.plan().forbidden.is_empty()
}

test "a pair that's added twice is listed once" {
  var driver = Driver.new(client())
  driver.press("2aiphone\rupi\r")
  expect driver.plan() == client()
}

test "d allows the selected pair" {
  var driver = Driver.new(client(forbidden: ["AA", "BB", "B_A"]))
  driver.press("2{down}d")
  expect driver.plan().forbidden == pair_set(["AA", "B_A"])
}

test "a pair needs two settings" {
  var driver = Driver.new(Plan.new())
  expect driver.press("sDevice\rPixel\r\r2a").contains("needs two settings")
}

test "typing a value's whole name chooses that value, and not a longer one" {
  var plan = client(forbidden: [])
  plan.rename_value(Value { setting: 0, index: 0 }, "iPhone 15")
  plan.rename_setting(1, "Card language")
  var driver = Driver.new(plan)
  expect driver.press("2aiphone\rcard\r").contains("Device=iPhone + Payment=Card is forbidden.")
}

test "of two values with one name, the earlier setting's is first, and a label finds the other" {
  var driver = Driver.new(helpers.started_client())
  driver.press("1aOther\r\r{down}aOther\r\r")
  expect driver.press("2aother\r").contains("Forbid Device=Other with")
  driver.press(escape)
  expect driver.press("alanguage=other\r").contains("Forbid Language=Other with")
}
