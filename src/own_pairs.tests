import ./driver { Driver, down, escape }
import ./helpers { client }
import ./pairs { Value }

test "the panel names the pairs that only the selected row covers" {
  var driver = Driver.new(client(["AAA", "AAB"]))
  screen = driver.press(down)
  expect screen.contains("Only row 2 covers 2 pairs")
  expect screen.contains("Device=Pixel + Payment=Card")
  expect screen.contains("Language=Telugu + Payment=Card")
  expect not screen.contains("Device=Pixel + Language=Telugu")
}

test "the panel says why a row has none" {
  var driver = Driver.new(client(["BAA", "A__", "AA_", "AAA"]))
  expect driver.press("").contains("It earns no coverage")
  expect driver.press(down).contains("It needs two values")
  expect driver.press(down).contains("Deleting it would leave the same pairs covered")
}

test "the panel says that a row that can't be completed earns nothing" {
  var driver = Driver.new(helpers.stuck_client())
  expect driver.press("").contains("It earns no coverage, since every way to complete it")
}

test "p lists those that don't fit" {
  var plan = client(["AAA"])
  plan.add_setting("Network")
  plan.add_value(3, "5G")
  var driver = Driver.new(plan)
  expect driver.press("f").contains("and 4 more")
  expect driver.press("p").contains("Payment=UPI + Network=5G")
  expect not driver.press(escape).contains("Payment=UPI + Network=5G")
}

test "p shows the whole of a pair whose names are long" {
  var plan = client(["A_A"])
  plan.rename_value(Value { setting: 0, index: 0 }, "Samsung Galaxy S24 Ultra with 256 GB")
  plan.rename_value(Value { setting: 2, index: 0 }, "Net banking with a one-time password")
  var driver = Driver.new(plan)
  expect driver.press("p").contains("password")
}

test "the panel says why a row with none isn't redundant" {
  var driver = Driver.new(helpers.with_results(client(["AAA", "AAA"]), "n"))
  expect driver.press("").contains("but it's the record of a test.")
  screen = driver.press(down)
  expect screen.contains("but it holds a suspect pair.") and not screen.contains("redundant")
}
