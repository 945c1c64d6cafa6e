// What the screens have in common: the total, their names, and lists that show long names in full.
import random
import extra/tui
import ./driver { Driver, down, squeezed }
import ./helpers { client }

fn total_on(edit driver: Driver) -> tui.Run {
  driver.frame().runs()[0].first_where(run => run.text.contains("pairs covered"))
    else panic("there's no total")
}

test "each list of pairs shows them to the end, however long the names are" (seed: u64) {
  var rng = random.new(seed)
  var plan = client(["AA_"], forbidden: ["B_A", "_BB"])
  for value in plan.rules().values() {
    plan.rename_value(value, "long ".repeat(rng.below(16)) + plan.name_of(value))
  }

  var driver = Driver.new(plan, size: (40 + rng.below(41), 100))
  forbidden = driver.press("2")
  expect ["iPhone", "UPI", "Hindi", "Card"].all(name => forbidden.contains(name))

  // The total and the title count the impossible pairs, and iPhone with Hindi is marked as one.
  uncovered = driver.press("4")
  expect uncovered.count("impossible") == 3
  expect uncovered.count("UPI") == 4 and uncovered.count("Card") == 4

  expect driver.press("3p").contains("Telugu")
}

test "the total is green just when no test could add to it" {
  var driver = Driver.new(each(helpers.stuck_client(), client()))
  driver.press(down)
  for _ in 0..10 {
    is_green = total_on(edit driver).style.color == :green
    expect is_green == not driver.press("f").contains("Filled row")
  }

  expect total_on(edit driver).style.color == :green
}

test "at 80 columns, every screen shows the whole total and the screens' names" {
  var driver = Driver.new(helpers.stuck_client())
  top = driver.press(each("1", "2", "3", "4", "5", "3p", "3r", "3\r")).lines()
  expect top[0].trim() == "0 of 22 pairs covered, 1 impossible"
  expect top[1].trim() == "1 Values  2 Forbidden  3 Tests  4 Uncovered  5 Results"
}

test "the total stays beside the screens' names when it fits" {
  var driver = Driver.new(client())
  expect squeezed(driver.press("").lines()[0])
    == "1 Values 2 Forbidden 3 Tests 4 Uncovered 5 Results 0 of 15 pairs covered"
}

// With A and B in the first two settings, the third has no value left. The next pair is a hard one.
test "the total says so if more pairs may be impossible" {
  var rules = helpers.pigeonholes(12)
  for index in 2..12 {
    rules.forbidden.add(helpers.pair("_B" + "ABCDEFGHIJKL"[index..=index]))
  }

  var driver = Driver.new(helpers.plan_with(rules))
  total = total_on(edit driver)
  expect total.text.trim() == "0 of 10286 pairs covered, at least 1 impossible"
  expect total.style.color == :yellow
}
