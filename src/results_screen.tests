import random
import ./driver { Driver, down, escape, right, squeezed, up }
import ./export
import ./helpers { client, covered_client, pair, row }
import ./pairs { Value }

// Presses the keys and then 5. Returns the two lines of counts, and what's in the panels.
fn results_after(edit driver: Driver, keys: Str) -> List<Text> {
  driver.press(keys)
  driver.press("5")
    .lines()
    .filter(line => ["│", " Tests: ", " Pairs: "].any(start => line.starts_with(start)))
    .map(line => squeezed(line))
    .filter(line => not line.is_empty())
}

// Row 1 has passed, row 2 has failed, and the cursor is on row 2.
fn after_two_tests() -> Driver {
  var driver = Driver.new(covered_client())
  driver.press("ry{down}rn")
  driver
}

test "it counts the tests and the pairs, and lists the suspect ones" {
  var driver = after_two_tests()
  expect results_after(edit driver, "") == [
    "Tests: 1 passed, 1 failed, 2 not run",
    "Pairs: 3 of 12 passed, 3 suspect",
    "Device=Pixel + Language=Hindi row 2",
    "Device=Pixel + Payment=Card row 2",
    "Language=Hindi + Payment=Card row 2",
  ]
  expect driver.press("").lines()[0].contains(" 12 of 12 pairs covered")
}

test "a new setting leaves the results, and a row has to be cleared before it's filled" {
  var driver = after_two_tests()
  expect results_after(edit driver, "1sNetwork\r4G\rWiFi\r\r")[1]
    == "Pairs: 3 of 24 passed, 3 suspect"

  before = driver.plan()
  expect driver.press("3{up}f").contains("Not changed")
  expect driver.press("{down}{down}ry").contains("Not marked: row 3 isn't a whole test")
  expect driver.press("{up}ry").contains("Not marked: row 2 isn't a whole test")
  expect driver.plan() == before

  expect driver.press("{up}rxf").contains("Filled row 1")
  expect results_after(edit driver, "")[1] == "Pairs: 0 of 24 passed, 3 suspect"
}

test "a failed row that's then forbidden makes nothing suspect, and is still named" {
  var driver = after_two_tests()
  screen = driver.press("2ahindi\rcard\r3")
  expect screen.contains(" 9 of 11 pairs covered")
  expect screen.lines().any(line => line.contains("2    failed") and line.contains("forbidden"))
  expect driver.app.document.report.uncovered.keys() == [pair("AB"), pair("A_B")]
  expect results_after(edit driver, "") == [
    "Tests: 1 passed, 1 failed, 2 not run",
    "Pairs: 3 of 11 passed, 0 suspect",
    "No pair is suspect.",
    "Row 2 failed and earns no coverage.",
  ]

  expect results_after(edit driver, "u")[1] == "Pairs: 3 of 12 passed, 3 suspect"
  driver.press("u")
  expect driver.plan() == covered_client("y")
}

test "a value that's deleted and added again hasn't passed, and one that's renamed has" {
  var driver = after_two_tests()
  expect results_after(edit driver, "1{down.repeat(7)}d")[1] == "Pairs: 1 of 8 passed, 3 suspect"
  expect results_after(edit driver, "1aUPI\r{escape}")[1] == "Pairs: 1 of 12 passed, 3 suspect"
  expect driver.plan().rows[0] == row("AA_") and driver.plan().results[0] == :passed

  expect results_after(edit driver, "1{up.repeat(7)}r 8\r")[1..3]
    == ["Pairs: 1 of 12 passed, 3 suspect", "Device=Pixel 8 + Language=Hindi row 2"]
  expect results_after(edit driver, "3{up}d")[2] == "Device=Pixel 8 + Language=Hindi row 1"
  expect driver.plan().results == [:failed, none, none]
}

test "a failed row whose pairs have all passed is named, and isn't called redundant" {
  var driver = Driver.new(covered_client())
  driver.press("ry{down}".repeat(4))
  expect driver.press("\rpixel\r{right}\rtelugu\r{right}\rcard\r").contains("redundant")
  expect not driver.press("rn").contains("redundant")
  expect results_after(edit driver, "") == [
    "Tests: 4 passed, 1 failed, 0 not run",
    "Pairs: 12 of 12 passed, 0 suspect",
    "No pair is suspect.",
    "Row 5 failed and holds no suspect pair.",
  ]
}

test "every failed row is named, beside just the suspect pairs that it earns" (seed: u64) {
  var rng = random.new(seed)
  plan = helpers.random_marked_plan(edit rng)
  var driver = Driver.new(plan, size: (80, 80))
  lines = results_after(edit driver, "")

  var named = Set<Int>()
  for at, both in driver.app.document.report.findings.suspects.keys() {
    numbers = helpers.rows_earning(plan, both, :failed)
    noun = if numbers.size == 1 { "row" } else { "rows" }
    expect lines[2 + at] == "{plan.describe(both)} {noun} {numbers.map(n => "{n}").join(", ")}"
    named.extend(numbers)
  }

  var seen = driver.press("\t")
  for _ in plan.rows { seen.add(driver.press(down)) }
  for at, cells in plan.rows {
    is_other = plan.results[at] == :failed and not named.has(at + 1)
    is_stuck = helpers.all_completions(cells, plan.rules()).is_empty()
    expect seen.contains("Row {at + 1} failed and earns no coverage.") == (is_other and is_stuck)
    expect seen.contains("Row {at + 1} failed and holds no suspect pair.")
      == (is_other and not is_stuck)
  }
}

test "the other failures can all be read at 80 by 24, with or without suspect pairs" {
  first = each("n", "y")
  plan = helpers.with_results(client(["AAA"] + List.filled(40, "BAA")), first + "n".repeat(40))
  var driver = Driver.new(plan)
  var seen = driver.press(if first == "n" { "5\t" } else { "5" })
  expect seen.contains("40 other failures") and seen.contains("(Tab, ") == (first == "n")
  for _ in 0..40 { seen.add(driver.press(down)) }
  for number in 2..=41 {
    expect seen.contains("Row {number} failed and earns no coverage.")
  }
}

test "a suspect pair is shown to the end, however long its names are" {
  var plan = covered_client("n")
  for setting in 0..3 {
    value = Value { setting, index: 0 }
    plan.rename_value(value, "long ".repeat(12) + plan.name_of(value))
  }

  var driver = Driver.new(plan)
  screen = driver.press("5")
  expect ["Pixel", "Telugu", "UPI"].all(name => screen.count(name) == 2)
}

test "retests narrow a failure down, until no test can tell two pairs apart" {
  var driver = after_two_tests()
  screen = driver.press("5\r")
  expect driver.plan().rows[4] == row("ABa") and screen.contains("│5           [Pixel]")
  expect screen.contains("Added row 5, which has no other suspect pair.")
  expect screen.contains("none of its own") and not screen.contains("redundant")
  expect export.to_csv(driver.plan()).contains("\r\n5,Pixel,Hindi,UPI,0,,\r\n")
  expect results_after(edit driver, "ry")[1] == "Pairs: 5 of 12 passed, 2 suspect"

  expect results_after(edit driver, "3{down}\riphone\r{right}\rhindi\r{right}\rcard\rrn")[1..] == [
    "Pairs: 5 of 12 passed, 4 suspect",
    "Language=Hindi + Payment=Card rows 2, 6",
    "Device=Pixel + Payment=Card row 2",
    "Device=iPhone + Language=Hindi row 6",
    "Device=iPhone + Payment=Card row 6",
  ]
  expect driver.press("\r").contains("every test with that pair has another suspect pair.")
  expect driver.plan().rows[6] == row("_BB")
}

test "Enter does nothing when no pair is suspect" {
  var driver = Driver.new(covered_client("y"))
  driver.press("5\r")
  expect driver.plan() == covered_client("y")
}

test "a retest singles out the selected pair whenever some test can, in one step" (seed: u64) {
  var rng = random.new(seed)
  plan = helpers.random_marked_plan(edit rng)
  var driver = Driver.new(plan)
  suspects = driver.app.document.report.findings.suspects.keys()
  if suspects.is_empty() { return }

  at = rng.below(suspects.size)
  var typed = pairs.blank_row(plan.settings.size)
  for value in [suspects[at].first, suspects[at].second] {
    typed[value.setting] = :typed(value.index)
  }

  good = helpers.all_completions(typed, plan.rules())
    .filter(cells => suspects.count(both => pairs.has_pair(cells, both)) == 1)
  screen = driver.press("5{down.repeat(at)}\r")
  added = driver.plan().rows[plan.rows.size]
  expect if good.is_empty() { added == typed } else { good.has(added) }
  expect screen.contains("has another suspect pair") == good.is_empty()
  driver.press("u")
  expect driver.plan() == plan
}

// The spare value makes other suspect pairs. No test can do without it, but the search can't tell.
test "a retest says that its search gave up, and leaves just the two values" {
  set_time_limit(120s)
  var rules = helpers.pigeonholes(14)
  rules.sizes[14] += 1
  plan = helpers.with_rows(helpers.plan_with(rules), [row("ABCDEFGHIJKLMNO")])
  var driver = Driver.new(helpers.with_results(plan, "n"))
  expect driver.press("5\r").contains("Added row 2, unfilled: the search took too long")
  expect driver.plan().rows[1] == row("AB_____________")
}
