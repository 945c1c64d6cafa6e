// Presses keys at random, and checks the whole interface against models that work by names.
import random
import ./app { App }
import ./driver { Driver, clear_box, down, escape, home, left, right, squeezed, up }
import ./helpers { client }
import ./pairs { Pair, Row }
import ./plan { Plan, Result }
import ./plan_file

// ## The keys

// Draws the keys of one edit, from any screen. Each item makes at most one change, and together
// they leave no box open. `step` is for naming new values, so that no name is used twice.
fn random_edit(edit rng: random.Rng, step: Int) -> List<Text> {
  line = home + down.repeat(rng.below(10))
  cell = home + down.repeat(rng.below(5)) + [left, right, up + right][rng.below(3)]
  choice = down.repeat(rng.below(4))
  edits: List<List<Text>> = [
    ["1", line + "d"],
    ["1", line + "m", choice + "\r"],
    ["1", line + "r", " again\r", escape],
    ["1", line + "a", "V{step}\r", escape],
    ["1", "s", "S{step}\r", "V{step}\r", escape],
    ["1", "s", "Device\r", escape],  // That name is usually taken.
    ["2", "a", choice + "\r", "\r", escape],
    ["2", "d"],
    ["3", cell, " "],
    ["3", cell, "\r", down + "\r", escape],
    ["3", cell, "\x7f"],
    ["3", cell, "c", "f"],
    ["3", cell, "f"],
    ["3", cell, "d"],
    ["3", cell, "p", escape],
    ["3", cell, "r", "y"],
    ["3", cell, "r", "n"],
    ["3", cell, "r", "x"],
    ["4", choice + "\r"],
    ["5", "\r"],
    ["u"],
    ["u", "u", "U"],
  ]
  edits[rng.below(edits.size)]
}

// Leaves out a quarter of the edits' keys, so that the rest reach other screens and open boxes.
fn stray_keys(edit rng: random.Rng, count: Size) -> List<Text> {
  var keys = List<Text>()
  while keys.size < count {
    keys.append(random_edit(edit rng, keys.size).filter(_ => rng.below(4) > 0))
  }

  keys
}

// ## Coverage and filling

fn pairs_in(plan: Plan, row: Row) -> List<Text> {
  var names = List<Text>(), found = List<Text>()
  for at, cell in row {
    :typed(index) | :filled(index) = cell else continue
    name = "{plan.settings[at].name}={plan.settings[at].values[index]}"
    for earlier in names { found.push("{earlier} + {name}") }
    names.push(name)
  }

  found
}

fn is_forbidden(plan: Plan, row: Row) -> Bool {
  held = pairs_in(plan, row)
  plan.forbidden.any(pair => held.has(plan.describe(pair)))
}

fn covered_by(plan: Plan, rows: [Row]) -> Set<Text> {
  runnable = rows.filter(row => not helpers.all_completions(row, plan.rules()).is_empty())
  Set.of(runnable.flat_map(row => pairs_in(plan, row)))
}

fn check_report(app: App) {
  plan = app.document.plan.value
  covered = covered_by(plan, plan.rows)
  expect app.document.report.covered_count == covered.size
  for at, row in app.document.report.rows {
    lost = covered.difference(covered_by(plan, plan.rows[..at] + plan.rows[at + 1..]))
    expect Set.of(row.own_pairs.map(pair => plan.describe(pair))) == lost
    if row.status is :redundant { expect lost.is_empty() }
    if row.status is :needed { expect not lost.is_empty() }
  }
}

fn check_total(plan: Plan, screen: Str) {
  var total = -plan.forbidden.size, earlier_values = 0
  for setting in plan.settings {
    total += earlier_values * setting.values.size
    earlier_values += setting.values.size
  }

  wholes = helpers.all_completions(pairs.blank_row(plan.settings.size), plan.rules())
  impossible = total - Set.of(wholes.flat_map(row => pairs_in(plan, row))).size
  counts = "{covered_by(plan, plan.rows).size} of {total} pairs covered"
  ending = if impossible > 0 { ", {impossible} impossible" } else { "" }
  expect screen.lines()[0].trim_end().ends_with(" {counts}{ending}")
}

fn check_filling(before: Plan, after: Plan) {
  for at, row in after.rows {
    earlier = before.rows.get(at) else pairs.blank_row(row.size)
    expect row == earlier or not is_forbidden(after, row)
    for setting, cell in earlier { expect cell is :blank or row[setting] == cell }
  }
}

test "the rules hold whatever is pressed, on a screen of any size" (seed: u64) {
  var rng = random.new(seed)
  size = if rng.below(2) == 0 { (80, 24) } else { (1 + rng.below(60), 1 + rng.below(16)) }
  var driver = Driver.new(client(["AAA", "Bb_"], forbidden: ["B_A", "_BB"]), size)
  for key in stray_keys(edit rng, 60) {
    before = driver.plan()
    screen = driver.press(key)
    check_report(driver.app)
    expect plan_file.decode(plan_file.encode(driver.plan())) == driver.plan()
    if size == (80, 24) { check_total(driver.plan(), screen) }
    if key == "f" { check_filling(before, driver.plan()) }
  }
}

// ## Undo

// The plans are compared as they'd be saved, so even the order of the forbidden pairs counts.
test "u and U go back and forth through the very tables that were there" (seed: u64) {
  var rng = random.new(seed)
  var driver = Driver.new(client(["AaA", "Bb_", "_Cb"], forbidden: ["B_A", "_BB", "AC"]))
  var history: List<Text> = [plan_file.encode(driver.plan())], at = 0
  for step in 0..40 {
    keys: List<Text> = match rng.below(4) {
      0 => ["u"]
      1 => ["U"]
      else => random_edit(edit rng, step)
    }

    for key in keys {
      screen = driver.press(key)
      saved = plan_file.encode(driver.plan())
      if key == "u" {
        expect screen.contains(if at > 0 { "Undone." } else { "Nothing to undo." })
        if at > 0 { at -= 1 }
      } else if key == "U" {
        has_later = at < history.size - 1
        expect screen.contains(if has_later { "Redone." } else { "Nothing to redo." })
        if has_later { at += 1 }
      } else if saved != history[at] {
        at += 1
        history.truncate(at)
        history.push(saved)
      }

      expect saved == history[at]
    }
  }
}

// ## Results

// A renamed value keeps the first word of its name, and no new value gets one that was used.
fn identity(plan: Plan, pair: Pair) -> Set<Text> {
  Set.of([pair.first, pair.second].map(value => "{plan.name_of(value).cut(' ').0}"))
}

fn count_of(plan: Plan, given: Result) -> Int { plan.results.count(result => result == given) }

test "whatever is edited, a pair has passed only if it was in a test as that passed" (seed: u64) {
  var rng = random.new(seed)
  var driver = Driver.new(client(["AaA", "BbB", "aCb"]))
  var seen_to_pass = List<Set<Text>>()
  for step in 0..50 {
    if rng.below(3) == 0 {
      before = driver.plan()
      at = rng.below(before.rows.size + 1)
      if driver.press("3{home}{down.repeat(at)}ry").contains("Marked row") {
        held = pairs.pairs_among(pairs.values_in(before.rows[at]))
        seen_to_pass.append(held.map(pair => identity(before, pair)))
      }
    } else {
      keys = random_edit(edit rng, step)
      if keys.has("y") { continue }  // Only the branch above logs what it marks as passed.
      driver.press(keys.join(""))
    }

    plan = driver.plan()
    for pair in driver.app.document.report.findings.passed {
      expect seen_to_pass.has(identity(plan, pair))
    }
  }
}

test "no edit takes a result away without saying so" (seed: u64) {
  var rng = random.new(seed)
  var driver = Driver.new(helpers.covered_client("ynyn"))
  for step in 0..37 {
    before = driver.plan()
    keys = random_edit(edit rng, step).join("")
    shown = squeezed(driver.press(keys))
    if keys.starts_with("u") { continue }
    for given in Result.all {
      is_lost = count_of(driver.plan(), given) < count_of(before, given)
      is_asked_for = shown.contains("has no result now") or shown.contains("Marked row")
      expect shown.contains("which had {given.name}") == (is_lost and not is_asked_for)
    }
  }
}

// Compares by names, as a reader of the export would.
test "no record comes to name another value without a warning" (seed: u64) {
  var rng = random.new(seed)
  var driver = Driver.new(helpers.covered_client("yny"))
  for step in 0..37 {
    before = driver.plan()

    // The name may be left as it is, or be rubbed out.
    typed = ["", " ", " again ", clear_box][rng.below(4)]
    rename = "1{home}{down.repeat(rng.below(10))}r{typed}\r"
    keys = if rng.below(2) == 0 {
      rename
    } else {
      random_edit(edit rng, step).join("").trim_suffix(escape)
    }

    shown = squeezed(driver.press(keys))
    driver.press(escape)

    after = driver.plan()
    if keys.starts_with("u") or after.rows.size != before.rows.size { continue }
    var gained = List<Text>()
    for at, row in after.rows {
      if before.results[at] is none { continue }
      had = pairs.values_in(before.rows[at]).map(value => before.name_of(value))
      for value in pairs.values_in(row) {
        if not had.has(after.name_of(value)) { gained.push(after.name_of(value)) }
      }
    }

    if gained.first() is some(name) {
      rows = gained.size.with_noun("row with a result now says", "rows with a result now say")
      expect shown.contains(" {rows} {name}. If that's a different value")
    } else {
      expect not shown.contains("with a result now")
    }
  }
}
