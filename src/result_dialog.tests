import ./driver { Driver, down, escape, right, up }
import ./helpers { client, covered_client }
import ./pairs { Value }
import ./rules { Rules }

test "y and n mark the selected row, and x clears it" {
  var driver = Driver.new(covered_client())
  expect driver.press("ry").contains("Marked row 1 as passed.")
  expect driver.press("{down}rn").contains("Marked row 2 as failed.")
  expect driver.plan() == covered_client("yn")
  expect driver.press("r").contains("Row 2, failed")
  driver.press("x")
  expect driver.plan() == covered_client("y")
}

test "each answer closes the view, and Esc changes nothing" {
  var driver = Driver.new(covered_client("y"))
  expect driver.press("r").contains("Language: Telugu")
  key = each("y", "n", "x", escape)
  expect not driver.press(key).contains("Language: Telugu")
  if key == escape { expect driver.plan() == covered_client("y") }
}

test "each change of result is one step for undo" {
  var driver = Driver.new(covered_client())
  driver.press("ryryrnrxrx")
  for results in ["n", "y", ""] {
    driver.press("u")
    expect driver.plan() == covered_client(results)
  }

  expect driver.press("u").contains("Nothing to undo.")
}

test "a row that isn't a whole test is refused, with the reason" {
  plan = helpers.with_results(client(["AA_", "BAA"]), each("", "yn", "ny"))
  var driver = Driver.new(plan, size: (120, 24))
  keys = each("ry", "rn")
  expect driver.press(keys).contains("row 1 isn't a whole test, since it has a blank.")
  expect driver.press(down + keys).contains("since Device=iPhone + Payment=UPI is forbidden.")
  expect driver.plan() == plan
}

test "the line for a new row has no test to show" {
  var driver = Driver.new(client())
  driver.press("ry")
  expect driver.plan() == client()
}

fn long_name(start: Str) -> Text { start.pad_end(24, 'm') + "z" }

test "at 80 by 24, thirty long names can be read in full, and the result beside any of them" {
  var plan = helpers.plan_with(Rules { sizes: List.filled(30, 2), forbidden: Set() })
  for setting in 0..30 {
    plan.rename_setting(setting, long_name("S{setting}"))
    for index in 0..2 {
      plan.rename_value(Value { setting, index }, long_name("V{setting}{index}"))
    }
  }

  var driver = Driver.new(plan)
  var seen = driver.press("f{up}r")
  for _ in 0..30 { seen.add(driver.press(down)) }
  for value in pairs.values_in(driver.plan().rows[0]) {
    expect seen.contains("{long_name("S{value.setting}")}: {plan.name_of(value)}")
  }

  driver.press("n")
  for _ in 0..30 { expect driver.press(right).contains("│1    failed [~V") }

  top = driver.press("").lines()
  expect top[0].trim() == "435 of 1740 pairs covered"
  expect top[1].trim() == "1 Values  2 Forbidden  3 Tests  4 Uncovered  5 Results"
}
