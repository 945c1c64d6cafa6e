import ./driver { Driver, down, escape }
import ./helpers { client, row }

test "settings and values are typed one after another" {
  var driver = Driver.new(Plan.new())
  expect driver.press("").contains("Press s to add a setting")
  expect driver.press("sDevice\rPixel\r").contains("New value of Device")
  driver.press("iPhone\r\rsLanguage\rTelugu\rHindi\r{escape}aUrdu\r\rsPayment\rUPI\rCard\r\r")
  expect driver.plan() == client(forbidden: [])
}

test "a name that's taken is refused, and can be mended" {
  var driver = Driver.new(client())
  expect driver.press("1apixel\r").contains("that name is already in use")
  driver.press(" 9\r")
  expect driver.plan().settings[0].values == ["Pixel", "iPhone", "pixel 9"]
}

test "r renames the selected setting or value, unless Esc is pressed" {
  var driver = Driver.new(client())
  driver.press("1rs\r{down}r 9\r{down}r 17{escape}")
  expect driver.plan().settings[0]
    == plan.Setting { name: "Devices", values: ["Pixel 9", "iPhone"] }
}

test "d deletes, and u undoes it" {
  var driver = Driver.new(client(["ABA", "BAB"]))
  expect driver.press("1{down}d").contains("Deleted Pixel")
  expect driver.plan().rows == [row("_BA"), row("AAB")]
  expect not driver.press("u").contains("Deleted")
  expect driver.plan() == client(["ABA", "BAB"])
  expect driver.press("u").contains("Nothing to undo")
  driver.press("U")
  expect driver.plan().settings[0].values == ["iPhone"]
}
