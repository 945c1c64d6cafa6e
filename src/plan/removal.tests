import random
import ../helpers { client, row }

// Each row's cells and each forbidden pair, by name, leaving out the names that are `gone`.
fn by_name(plan: Plan, gone: [Text]) -> (List<List<Text>>, List<List<Text>>) {
  rows = plan.rows.map(cells => pairs.values_in(cells).filter_map(value => {
    name = plan.name_of(value)
    if gone.has(name) { none } else { "{name} {cells[value.setting] is :typed(_)}" }
  }))

  forbidden: List<List<Text>> = plan.forbidden.map(both => {
    ["{plan.name_of(both.first)}", "{plan.name_of(both.second)}"]
  })

  (rows, forbidden.filter(names => not names.any(name => gone.has(name))))
}

fn busy_plan() -> Plan {
  client(["AAA", "bCb", "_bB", "Ac_"], ["B_A", "AB", "_CB", "_AA"])
}

test "removing a value leaves every other cell and forbidden pair meaning what it did" {
  for removed in busy_plan().rules().values() {
    var plan = busy_plan()
    expected = by_name(plan, ["{plan.name_of(removed)}"])
    plan.remove_value(removed)
    expect by_name(plan, []) == expected
  }
}

test "removing a setting leaves every other cell and forbidden pair meaning what it did" {
  var plan = busy_plan()
  setting = each(0..3)
  expected = by_name(plan, plan.settings[setting].values)
  plan.remove_setting(setting)
  expect by_name(plan, []) == expected and plan.rows.all(cells => cells.size == 2)
}

test "deleting values and settings in any order leaves the rest meaning what it did" (seed: u64) {
  var rng = random.new(seed)
  var plan = helpers.random_plan(edit rng)
  for value in plan.rules().values() { plan.rename_value(value, plan.label(value)) }

  while not plan.settings.is_empty() {
    setting = rng.below(plan.settings.size)
    names = copy plan.settings[setting].values
    index = rng.below(names.size + 1)
    expected = by_name(plan, if index < names.size { names[index..=index] } else { names })
    if index < names.size {
      plan.remove_value(Value { setting, index })
    } else {
      plan.remove_setting(setting)
    }

    expect by_name(plan, []) == expected
  }
}

test "a replaced value's cells stay typed or filled, and its forbidden pairs go" {
  var plan = busy_plan()
  plan.replace_value(Value { setting: 1, index: 1 }, Value { setting: 1, index: 2 })
  expect plan.settings[1].values == ["Telugu", "Urdu"]
  expect plan.rows == [row("AAA"), row("bBb"), row("_bB"), row("Ab_")]
  expect plan.forbidden == helpers.pair_set(["B_A", "_BB", "_AA"])
}

test "a row with a result loses a replaced value, and doesn't get the successor" {
  var plan = helpers.covered_client(each("y", "n"))
  results = copy plan.results
  plan.replace_value(Value { setting: 0, index: 0 }, Value { setting: 0, index: 1 })
  expect plan.rows == [row("_AA"), row("ABB"), row("AAB"), row("ABA")]
  expect plan.results == results
}

test "any replacement matches one that's made by name" (seed: u64) {
  var rng = random.new(seed)
  var before = helpers.random_marked_plan(edit rng)
  for value in before.rules().values() { before.rename_value(value, before.label(value)) }

  for retired in before.rules().values() {
    for successor in before.rules().values_of(retired.setting) {
      if successor == retired { continue }
      (gone, chosen) = ("{before.name_of(retired)}", "{before.name_of(successor)}")
      var expected = by_name(before, [gone])
      for at, names in by_name(before, []).0 {
        if before.results[at] is none {
          expected.0[at] = names.map(name => name.replace(gone, chosen))
        }
      }

      var plan = copy before
      plan.replace_value(retired, successor)
      expect by_name(plan, []) == expected and plan.results == before.results
    }
  }
}
