import random
import ./driver { Driver, right }
import ./pairs { Pair, Value }
import ./plan { Plan }

test "a whole name comes before those that start with it, and then those that contain it" {
  choices = ["Old iOS 1", "iOS 17", "Android", "iOS 1"].map(name => Choice { name })
  expect matching(choices, "ios 1") == [3, 1, 0]
  expect matching(choices, "") == [0, 1, 2, 3]
}

// Returns every word of up to three letters a and b, in a random order, so most are part of others.
fn similar_names(edit rng: random.Rng) -> List<Text> {
  var names: List<Text> = ["a", "b"]
  for at in 0..6 { names.extend([names[at] + "a", names[at] + "b"]) }
  rng.shuffle(edit names)
  names
}

test "wherever a value is chosen, typing its whole name chooses it" (seed: u64) {
  var rng = random.new(seed)
  var plan = Plan.new()
  setting_names = similar_names(edit rng)
  for at, name in similar_names(edit rng) {
    if at < 2 { plan.add_setting(setting_names[at]) }
    plan.add_value(at % 2, name)
  }

  a = Value { setting: 0, index: rng.below(7) }
  b = Value { setting: 1, index: rng.below(7) }
  (first, second) = if rng.below(2) == 0 { (a, b) } else { (b, a) }
  var driver = Driver.new(plan)
  driver.press("3\r{plan.name_of(a)}\r{right}\r{plan.name_of(b)}\r")
  expect pairs.values_in(driver.plan().rows[0]) == [a, b]

  driver.press("2a{plan.name_of(first)}\r{plan.name_of(second)}\r")
  expect driver.plan().forbidden.keys() == [Pair { first: a, second: b }]

  driver.press("da{plan.label(first)}\r{plan.label(second)}\r")
  expect driver.plan().forbidden.keys() == [Pair { first: a, second: b }]
}
