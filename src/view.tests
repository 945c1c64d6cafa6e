// Presses keys at random, and checks the whole interface against a model that works by names.
import random
import ./driver { Driver, down, escape, left, right, up }
import ./helpers { client }
import ./pairs { Row }
import ./plan { Plan }

// Some keys are listed more than once, so that runs spend most of their time on the table.
const single_keys = "123334acdfffprsuU  \r\r\x7f"
const longer_keys: List<Text> = ["x\r", escape, escape, up, down, down, left, right, right]

fn pairs_in(plan: Plan, row: Row) -> List<Text> {
  var names = List<Text>(), found = List<Text>()
  for at, cell in row {
    :typed(index) | :filled(index) = cell else continue
    name = "{plan.settings[at].name}={plan.settings[at].values[index]}"
    for earlier in names { found.push("{earlier} + {name}") }
    names.push(name)
  }

  found
}

fn is_forbidden(plan: Plan, row: Row) -> Bool {
  held = pairs_in(plan, row)
  plan.forbidden.any(pair => held.has(plan.describe(pair)))
}

fn covered_by(plan: Plan, rows: [Row]) -> Set<Text> {
  Set.of(rows.filter(row => not is_forbidden(plan, row)).flat_map(row => pairs_in(plan, row)))
}

fn check_report(app: App) {
  plan = app.document.plan.value
  covered = covered_by(plan, plan.rows)
  expect app.document.report.covered_count == covered.size
  for at, row in app.document.report.rows {
    lost = covered.difference(covered_by(plan, plan.rows[..at] + plan.rows[at + 1..]))
    expect Set.of(row.own_pairs.map(pair => plan.describe(pair))) == lost
    if row.status is :redundant { expect lost.is_empty() }
    if row.status is :needed { expect not lost.is_empty() }
  }
}

fn check_filling(before: Plan, after: Plan) {
  for at, row in after.rows {
    earlier = before.rows.get(at) else pairs.blank_row(row.size)
    expect row == earlier or not is_forbidden(after, row)
    for setting, cell in earlier { expect cell is :blank or row[setting] == cell }
  }
}

test "the rules hold whatever is pressed, on a screen of any size" (seed: u64) {
  var rng = random.new(seed)
  size = if rng.below(2) == 0 { (80, 24) } else { (1 + rng.below(60), 1 + rng.below(16)) }
  var driver = Driver.new(client(["AAA", "Bb_"], forbidden: ["B_A", "_BB"]), size)
  keys = single_keys.char_list().map(char => "{char}") + longer_keys
  for _ in 0..60 {
    before = driver.plan()
    key = keys[rng.below(keys.size)]
    driver.press(key)
    check_report(driver.app)
    if key == "f" { check_filling(before, driver.plan()) }
  }
}
