import ./driver { Driver, clear_box, down, escape, home, lines_of, squeezed }
import ./helpers { client, pair, retiring_client, row }

fn forbidden_names(plan: Plan) -> List<Text> { plan.forbidden.map(both => plan.describe(both)) }

test "settings and values are typed one after another" {
  var driver = Driver.new(Plan.new())
  expect driver.press("").contains("Press s to add a setting")
  expect driver.press("sDevice\rPixel\r").contains("New value of Device")
  driver.press("iPhone\r\rsLanguage\rTelugu\rHindi\r{escape}")
  driver.press("aUrdu\r\rsPayment\rUPI\rCard\r\r")
  expect driver.plan() == client(forbidden: [])
}

test "a name that's taken is refused, and can be mended" {
  var driver = Driver.new(client())
  expect driver.press("1apixel\r").contains("that name is already in use")
  driver.press(" 9\r")
  expect driver.plan().settings[0].values == ["Pixel", "iPhone", "pixel 9"]
}

test "r renames the selected setting or value, unless Esc is pressed" {
  var driver = Driver.new(client())
  driver.press("1rs\r{down}r 9\r{down}r 17{escape}")
  expect driver.plan().settings[0]
    == plan.Setting { name: "Devices", values: ["Pixel 9", "iPhone"] }
}

test "d deletes, and u undoes it" {
  var driver = Driver.new(client(["ABA", "BAB"]))
  expect driver.press("1{down}d").contains("Deleted Pixel")
  expect driver.plan().rows == [row("_BA"), row("AAB")]
  expect not driver.press("u").contains("Deleted")
  expect driver.plan() == client(["ABA", "BAB"])
  expect driver.press("u").contains("Nothing to undo")
  driver.press("U")
  expect driver.plan().settings[0].values == ["iPhone"]
}

test "m lists the setting's other values, and gives the cells to the chosen one" {
  var driver = Driver.new(retiring_client())
  start = driver.press("1{down}")
  expect start.contains(" 11 of 14 pairs covered") and start.contains("m replace")

  // The dialog is drawn over the panel, so its lines have two more borders.
  listed = driver.press("m").lines().filter(line => line.count("│") == 4)
  expect listed.map(line => line.split_text("│").list()[2].trim())
    == ["Type to narrow the list", "Pixel 8", "iPhone", "Enter chooses, and Esc closes."]

  screen = driver.press("\r")
  expect lines_of(screen).has("Replaced Pixel 7 with Pixel 8 in 2 rows.")
  expect screen.contains(" 10 of 11 pairs covered")
  expect driver.plan().settings[0].values == ["Pixel 8", "iPhone"]
  expect driver.plan().rows == [row("AAA"), row("aBA"), row("AAB"), row("BBB")]
  expect forbidden_names(driver.plan()) == ["Device=iPhone + Payment=UPI"]
  expect driver.press("4").contains("Device=iPhone + Language=Telugu")

  table = driver.press("3")
  expect table.count("~") == 1 and lines_of(table).any(line => line.starts_with("2 ~Pixel 8"))
}

test "rows that get a forbidden pair stay, and one undo takes the replacement back" {
  var driver = Driver.new(retiring_client())
  screen = driver.press("1{down}m" + each("{down}\r", "iph\r"))
  expect lines_of(screen)
    .has("Replaced Pixel 7 with iPhone in 2 rows. 2 of them have a forbidden pair.")
  expect screen.contains(" 6 of 11 pairs covered")

  labeled = lines_of(driver.press("3")).filter(line => line.contains("forbidden: iPhone+UPI"))
  expect labeled.map(line => line[0]) == ['1', '2']

  expect driver.press("u").contains(" 11 of 14 pairs covered")
  expect driver.plan() == retiring_client()
  expect driver.press("U").contains(" 6 of 11 pairs covered")
}

test "the chosen value keeps its own forbidden pairs, and gains none" {
  var driver = Driver.new(retiring_client())
  screen = driver.press("1{down.repeat(3)}mPixel 8\r")
  expect lines_of(screen).has("Replaced iPhone with Pixel 8 in 1 row.")
  expect screen.contains(" 10 of 11 pairs covered")
  expect driver.plan().rows == [row("AAA"), row("aBA"), row("BAB"), row("BBB")]
  expect forbidden_names(driver.plan()) == ["Device=Pixel 7 + Payment=Card"]
  expect driver.press("4").contains("Device=Pixel 8 + Payment=UPI")
}

test "rows that become equal both stay, and a setting's only value can't be replaced" {
  var driver = Driver.new(retiring_client())
  expect driver.press("1{down.repeat(6)}m\r").contains(" 8 of 9 pairs covered")
  expect driver.app.document.report.rows.map(each_row => each_row.status)
    == [:redundant, :redundant, :needed, :needed]

  before = driver.plan()
  screen = driver.press("{home}{down.repeat(5)}m")
  expect lines_of(screen).has("Not replaced: Language has no other value.")
  expect not screen.contains("Enter chooses") and driver.plan() == before
}

test "replacing a value that no row has just deletes it" {
  var driver = Driver.new(retiring_client())
  expect lines_of(driver.press("1aiPad\r\rmiPhone\r")).has("Replaced iPad with iPhone in 0 rows.")
  expect driver.plan() == retiring_client()
}

test "Esc, or m on a setting's name, changes nothing and makes no step for undo" {
  var driver = Driver.new(retiring_client())
  on_value = driver.press("1{down}")
  expect driver.press("m{escape}") == on_value
  on_setting = driver.press(home)
  expect driver.press("m") == on_setting
  expect driver.press("u").contains("Nothing to undo") and driver.plan() == retiring_client()
}

test "the notice counts only the changed rows that have a forbidden pair, new or not" {
  var plan = retiring_client()
  plan.forbid(pair("_BA"))
  plan.forbid(pair("_BB"))
  var driver = Driver.new(plan)
  expect lines_of(driver.press("1{down}m\r"))
    .has("Replaced Pixel 7 with Pixel 8 in 2 rows. 1 of them has a forbidden pair.")
}

test "the successor neither passes nor is blamed for a test that it wasn't in" {
  results = each("y", "n")
  var driver = Driver.new(retiring_client(results))
  expect squeezed(driver.press("1{down}m\r")).contains(
    "Replaced Pixel 7 with Pixel 8 in 1 row. 1 row has a result, and got a blank instead."
  )
  expect driver.plan().rows[..2] == [row("_AA"), row("aBA")]
  expect driver.plan().results == retiring_client(results).results

  found = driver.app.document.report.findings
  expect found.passed.union(found.suspects).keys() == [pair("_AA")]

  driver.press("u")
  expect driver.plan() == retiring_client(results)
}

test "one notice counts the rows that were replaced, forbidden and blanked" {
  var driver = Driver.new(helpers.started_client())
  expect driver.press("").contains(" 8 of 15 pairs covered")
  screen = squeezed(driver.press("1{down}miPhone\r"))
  expect screen.contains(
    "Replaced Pixel 7 with iPhone in 1 row. 1 of them has a forbidden pair. 1 row has a result, and got a blank instead."
  )
  expect screen.contains(" 4 of 11 pairs covered")
}

test "the last line of the list can be replaced, and keys go to the list while it's open" {
  var driver = Driver.new(retiring_client())
  expect driver.press("1{down.repeat(9)}mdu3q").contains("Nothing matches.")
  expect driver.press("\r\x7f\x7f\x7f\x7f\r").contains("Replaced Card with UPI in 2 rows.")
  expect driver.press("m").contains("Payment has no other value")
}

test "renaming a value that was tested keeps the results, and says so" {
  var driver = Driver.new(helpers.tested_client())
  expect squeezed(driver.press("1{down}r\x7f9\r")).contains(
    "2 rows with a result now say Pixel 9. If that's a different value, press u and add it instead."
  )
  expect driver.plan().results == helpers.tested_client().results
  expect driver.press("{down.repeat(5)}r{clear_box}Urdu\r")
    .contains("1 row with a result now says Urdu.")

  expect not driver.press("{down.repeat(3)}r{clear_box}Cash\r").contains("with a result")
  expect not driver.press("{home}r{clear_box}Phone\r").contains("with a result")
  expect driver.plan().settings[0].name == "Phone" and driver.plan().settings[2].values[1] == "Cash"
}

test "a name that's refused or unchanged gives no warning, since u would undo something else" {
  var driver = Driver.new(helpers.tested_client())
  typed = each("", " ", "\x7f8", clear_box)
  expect not driver.press("1{down}r{typed}\r").contains("with a result")
  expect driver.plan() == helpers.tested_client()
}
