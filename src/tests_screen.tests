import random
import ./driver { Driver, clear_box, down, escape, left, line_with, right, up }
import ./export
import ./helpers { client, covered_client, pair, row, stuck_client }

test "choosing a value on the last line starts a row" {
  var driver = Driver.new(client())
  screen = driver.press("\riph\r{right}\r{down}{down}\r")
  expect driver.plan().rows == [row("BC_")]
  expect line_with(screen, "iPhone") == "1 iPhone [Urdu] · 1: iPhone+Urdu"
  expect screen.contains("1 of 15 pairs covered")
}

test "Space steps through the values, and Backspace blanks the cell" {
  var driver = Driver.new(client(["aAA"]))
  driver.press("{left}  {right} {right}{right}\x7f")
  expect driver.plan().rows == [row("AB_")]
}

test "Esc leaves the cell as it was, and starts no row" {
  var driver = Driver.new(client())
  driver.press("\riph{escape}")
  expect driver.plan() == client()
}

test "a forbidden value has a warning, and its row earns nothing" {
  var driver = Driver.new(client(["BA_"]))
  expect line_with(driver.press("{right}{right}\r"), "UPI").contains("forbidden with Device=iPhone")
  screen = driver.press("\r")
  expect screen.contains("forbidden: iPhone+UPI") and screen.contains("0 of 15 pairs")
}

test "deleting one of two redundant rows loses nothing, and the other is then needed" {
  var driver = Driver.new(client(["AAA", "AAa"]))
  expect driver.press("").count("redundant") == 2
  screen = driver.press("d")
  expect screen.contains("lost 0 pairs") and screen.contains("3 of 15 pairs")
  expect line_with(screen, "~UPI").starts_with("1 [Pixel] Telugu ~UPI 3: Pixel+Telugu, Pixel+UPI")
}

test "settings that don't fit are shown when the cursor gets there" {
  var driver = Driver.new(client(["AAA"]), size: (56, 24))
  expect driver.press("").contains("settings 1 to 2 of 3")
  expect driver.press("{right}{right}").contains("[UPI]")
}

test "a setting with no values has none to choose" {
  var driver = Driver.new(Plan.new())
  expect driver.press("3").contains("list some settings first")
  expect driver.press("1sDevice\r\r3{each("\r", " ")}").contains("Device has no values")
}

test "f fills around the typed cells, and c takes back only what it filled" {
  var driver = Driver.new(client(["B__"]))
  expect driver.press("f").contains("Filled row 1, which covers 3 more pairs.")
  expect driver.plan().rows == [row("Bab")]
  expect driver.press("f").contains("no cell left to fill")
  driver.press("c")
  expect driver.plan().rows == [row("B__")]
}

test "f and then c leave the selected row its typed cells, and no other row changes" (seed: u64) {
  var rng = random.new(seed)
  plan = helpers.random_plan(edit rng)
  at = rng.below(plan.rows.size)
  var expected = copy plan.rows
  expected[at] = plan.rows[at].map(cell => if cell is :typed(_) { cell } else { :blank })

  var driver = Driver.new(plan)
  driver.press(down.repeat(at) + each("c", "fc"))
  expect driver.plan().rows == expected
}

test "holding f on the last line adds rows until every pair is covered" {
  var driver = Driver.new(client())
  screen = driver.press("f".repeat(20))
  expect screen.contains("15 of 15 pairs") and screen.contains("Every pair is covered.")
  expect driver.plan().rows.size == 7  // Three need iPhone, three UPI, and one Pixel with Card.
}

test "f stops when only impossible pairs are left" {
  var driver = Driver.new(client(forbidden: ["B_A", "_BB"]))
  screen = driver.press("f".repeat(20))
  expect screen.contains("13 of 14 pairs") and screen.contains("No test can cover")
}

test "f says why it can't fill a row, and leaves it alone" {
  plan = client(["B_A", "BB_"], forbidden: ["B_A", "_BB"])
  var driver = Driver.new(plan)
  expect driver.press("f").contains("Device=iPhone + Payment=UPI is forbidden")
  expect driver.press("{down}f").contains("every way to complete it has a forbidden pair")
  expect driver.plan() == plan
}

test "a row is labeled on the screen just when it can't be completed" (seed: u64) {
  var rng = random.new(seed)
  plan = helpers.random_plan(edit rng)
  var driver = Driver.new(plan)
  screen = driver.press("")
  for at, cells in plan.rows {
    line = line_with(screen, "│{at + 1} ")
    is_forbidden = pairs.forbidden_pair_in(cells, plan.forbidden) is not none
    is_stuck = helpers.all_completions(cells, plan.rules()).is_empty()
    expect line.contains("forbidden") == is_forbidden
    expect line.contains("can't be completed") == (is_stuck and not is_forbidden)
  }
}

test "f says that it gave up on a hard search, and not that the row is hopeless" {
  set_time_limit(120s)
  plan = helpers.plan_with(helpers.pigeonholes(12))
  var driver = Driver.new(plan)
  expect driver.press("f").contains("the search took too long")
  expect driver.plan() == plan
}

test "no key is parted from its help at 80 columns" {
  var driver = Driver.new(client(["AAA"]))
  expect line_with(driver.press(""), "f fill").ends_with("d delete")
}

test "f gives a real test to the pairs of a row that can't be completed" {
  var driver = Driver.new(stuck_client())
  screen = driver.press(down + "f".repeat(20))
  wholes = driver.plan().rows.filter(cells => not cells.has(:blank))
  wanted = pair(each("B_A", "_BA"))
  expect wholes.any(cells => pairs.has_pair(cells, wanted))
  expect screen.contains("21 of 22 pairs covered, 1 impossible")
  expect screen.contains("No test can cover any of the pairs that are left.")
  expect export.to_csv(driver.plan())
    .ends_with(",Note\r\n1,Device,iPhone,Language,Hindi,impossible\r\n")
}

test "a row that can't be completed makes no other redundant, and deleting it loses nothing" {
  var driver = Driver.new(stuck_client())
  expect line_with(driver.press(""), "│1 ") == "1 [iPhone] Hindi 4G · can't be completed"
  screen = driver.press("{down}{right}\rhindi\r{right}\r4g\r")
  expect line_with(screen, "│2 ") == "2 · Hindi [4G] · 1: Hindi+4G"
  expect screen.contains(" 1 of 22 pairs covered, 1 impossible")
  expect driver.press("{up}d").contains("Deleted row 1, and lost 0 pairs.")
}

test "a new value that completes a row lets it earn, until that's undone" {
  var driver = Driver.new(stuck_client())
  driver.app.document.change((edit plan) => plan.add_value(3, "Cash"))
  screen = driver.press("")
  expect screen.contains("Only row 1 covers 3 pairs")
  expect screen.lines()[0].trim().ends_with(" 3 of 28 pairs covered")
  expect driver.press("u").contains(" 0 of 22 pairs covered, 1 impossible")
}

test "a row earns again once it's mended" {
  var driver = Driver.new(stuck_client())
  screen = driver.press("{right}\rtelugu\r")
  expect screen.contains("Only row 1 covers 3 pairs")
    and screen.contains(" 3 of 22 pairs covered, 1 impossible")
}

// The ninth setting has a spare value, which the first value of the tenth rules out. The search
// tries that value first, and takes too long for a label to find it hopeless, but not for filling.
test "a row that's not checked earns nothing, until it's filled" {
  var rules = helpers.pigeonholes(8)
  rules.sizes[8] += 1
  rules.sizes.extend([2, 2, 1, 1])
  rules.forbidden.extend([pair("________IA"), pair("_________BA")])
  plan = helpers.with_rows(helpers.plan_with(rules), [row("___________AA")])
  var driver = Driver.new(plan)
  screen = driver.press("")
  expect line_with(screen, "│1 ").ends_with("not checked") and screen.contains(" 0 of ")
  expect screen.contains("the search for a way to complete it gave up")
  expect driver.press("f").contains("Filled row 1, which covers 78 more pairs.")
}

test "the table shows each row's result" {
  var driver = Driver.new(covered_client("yn"))
  screen = driver.press("")
  expect line_with(screen, "│#") == "# Result Device Language Payment Pairs only it covers"
  expect line_with(screen, "│1 ").starts_with("1 passed [Pixel] Telugu UPI 3: ")
  expect line_with(screen, "│2 ").starts_with("2 failed Pixel Hindi Card 3: ")
  expect line_with(screen, "│3 ").starts_with("3 iPhone Telugu Card 3: ")
}

test "no key changes the cells of a row with a result, until that's cleared" {
  plan = helpers.with_results(client(["aA_"]), each("y", "n"))
  var driver = Driver.new(plan)
  keys = each("\r\r", " ", "\x7f", "\x1b[3~", "c", "f")
  expect driver.press(keys).contains("Not changed: row 1 has a result.")
  expect driver.plan() == plan
  driver.press("rx" + keys)
  expect driver.plan().rows != plan.rows
}

test "a row with a result can be deleted, and the others keep theirs" {
  var driver = Driver.new(covered_client("yn"))
  expect line_with(driver.press("d"), "│1 ").starts_with("1 failed [Pixel] Hindi Card")
  expect driver.plan().results == [:failed, none, none]
}

test "deleting a row says that its result went too" {
  var driver = Driver.new(helpers.tested_client())
  expect driver.press("{down}d")
    .lines()
    .has("Deleted row 2, which had failed, and lost 2 pairs. Press u to undo.")
  expect driver.press("{up}d")
    .lines()
    .has("Deleted row 1, which had passed, and lost 3 pairs. Press u to undo.")
  expect driver.press("d").lines().has("Deleted row 1, and lost 3 pairs.")
  driver.press("uuu")
  expect driver.plan() == helpers.tested_client()
}

test "the rows and the cursor outlast the deletion of every setting" {
  var driver = Driver.new(helpers.started_client())
  expect driver.press("{right}{right}").contains("[UPI]")
  emptied = driver.press("1ddd3")
  expect emptied.contains(" 0 of 0 pairs covered")
  expect emptied.contains("Press 1 to list some settings first.")

  screen = driver.press("1sOS\r\r3")
  expect line_with(screen, "│#") == "# Result OS Pairs only it covers"
  expect line_with(screen, "│1 ") == "1 passed [·] no pairs yet"
  expect line_with(screen, "│2 ") == "2 · no pairs yet"
  expect line_with(screen, "│3 ") == "3 · no pairs yet"
}

test "a long name is cut in its cell but whole after r, and p opens and closes the pairs" {
  var driver = Driver.new(helpers.started_client())
  driver.press("1{down.repeat(3)}r{clear_box}Samsung Galaxy Tab S9 FE\r")
  table = driver.press("3{down}{down}")
  expect line_with(table, "│3 ").starts_with("3 [Samsung Galaxy Tab …] Hindi ")
  expect driver.press("r").contains("Device: Samsung Galaxy Tab S9 FE")
  expect driver.press(escape) == table

  // The dialog is drawn over the table, so its lines have two more borders.
  listed = driver.press("p").lines().filter(line => line.count("│") == 4 and line.contains("="))
  expect listed.map(line => line.split_text("│").list()[2].trim()) == [
    "Device=Samsung Galaxy Tab S9 FE + Language=Hindi",
    "Device=Samsung Galaxy Tab S9 FE + Payment=Card",
    "Language=Hindi + Payment=Card",
  ]
  expect driver.press("p") == table
}
