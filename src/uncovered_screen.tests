import random
import ./driver { Driver, down }
import ./helpers { client, row }
import ./pairs

test "the list has what's neither covered nor forbidden" {
  var driver = Driver.new(client(["AAA"]))
  screen = driver.press("4")
  expect screen.contains("12 uncovered pairs") and screen.count(" + ") == 12
  expect not screen.contains("Device=Pixel + Payment=UPI")
  expect not screen.contains("Device=iPhone + Payment=UPI")
}

test "Enter starts a row with the pair, ready to be filled" {
  var driver = Driver.new(client(["AAA"]))
  driver.press("4{down}\rf")
  expect driver.plan().rows == [row("AAA"), row("ACb")]
}

test "an impossible pair is marked, and starts no row" {
  var driver = Driver.new(client(forbidden: ["B_A", "_BB"]))
  expect driver.press("4").contains("Device=iPhone + Language=Hindi  impossible")
  expect driver.press("{down.repeat(6)}\r").contains("Every whole test with those two values")
  expect driver.plan().rows.is_empty()
}

test "a pair is marked on the screen just when no whole test can hold it" (seed: u64) {
  var rng = random.new(seed)
  plan = helpers.random_plan(edit rng)
  wholes = helpers.all_completions(pairs.blank_row(plan.settings.size), plan.rules())
  var driver = Driver.new(plan, size: (80, 64))
  screen = driver.press("4")
  for both in driver.app.document.report.uncovered {
    is_possible = wholes.any(whole => pairs.has_pair(whole, both))
    expect screen.contains(plan.describe(both))
    expect screen.contains("{plan.describe(both)}  impossible") == not is_possible
  }
}

test "it says so if the search for impossible pairs was cut short" {
  var driver = Driver.new(helpers.plan_with(helpers.pigeonholes(12)))
  expect driver.press("4").contains("more may be impossible")
}
