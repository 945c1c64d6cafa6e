// Presses keys at random, and checks the whole interface against a model that works by names.
import random
import extra/tui
import ./driver { Driver, down, escape, home, left, right, squeezed, up }
import ./helpers { client }
import ./pairs { Pair, Row }
import ./plan { Plan, Result }
import ./plan_file

// Some keys are listed more than once, so that runs spend most of their time on the table.
const single_keys = "1233345acdfffmprsuU  \r\r\x7f"

const longer_keys: List<Text> = [
  "x\r",
  escape,
  escape,
  up,
  down,
  down,
  left,
  right,
  right,
  "ry",
  "rn",
  "1{down}m",
]

fn pairs_in(plan: Plan, row: Row) -> List<Text> {
  var names = List<Text>(), found = List<Text>()
  for at, cell in row {
    :typed(index) | :filled(index) = cell else continue
    name = "{plan.settings[at].name}={plan.settings[at].values[index]}"
    for earlier in names { found.push("{earlier} + {name}") }
    names.push(name)
  }

  found
}

fn is_forbidden(plan: Plan, row: Row) -> Bool {
  held = pairs_in(plan, row)
  plan.forbidden.any(pair => held.has(plan.describe(pair)))
}

fn covered_by(plan: Plan, rows: [Row]) -> Set<Text> {
  runnable = rows.filter(row => not helpers.all_completions(row, plan.rules()).is_empty())
  Set.of(runnable.flat_map(row => pairs_in(plan, row)))
}

fn check_report(app: App) {
  plan = app.document.plan.value
  covered = covered_by(plan, plan.rows)
  expect app.document.report.covered_count == covered.size
  for at, row in app.document.report.rows {
    lost = covered.difference(covered_by(plan, plan.rows[..at] + plan.rows[at + 1..]))
    expect Set.of(row.own_pairs.map(pair => plan.describe(pair))) == lost
    if row.status is :redundant { expect lost.is_empty() }
    if row.status is :needed { expect not lost.is_empty() }
  }
}

fn check_total(plan: Plan, screen: Str) {
  var total = -plan.forbidden.size, earlier_values = 0
  for setting in plan.settings {
    total += earlier_values * setting.values.size
    earlier_values += setting.values.size
  }

  wholes = helpers.all_completions(pairs.blank_row(plan.settings.size), plan.rules())
  impossible = total - Set.of(wholes.flat_map(row => pairs_in(plan, row))).size
  counts = "{covered_by(plan, plan.rows).size} of {total} pairs covered"
  ending = if impossible > 0 { ", {impossible} impossible" } else { "" }
  expect screen.lines()[0].trim_end().ends_with(" {counts}{ending}")
}

fn check_filling(before: Plan, after: Plan) {
  for at, row in after.rows {
    earlier = before.rows.get(at) else pairs.blank_row(row.size)
    expect row == earlier or not is_forbidden(after, row)
    for setting, cell in earlier { expect cell is :blank or row[setting] == cell }
  }
}

test "the rules hold whatever is pressed, on a screen of any size" (seed: u64) {
  var rng = random.new(seed)
  size = if rng.below(2) == 0 { (80, 24) } else { (1 + rng.below(60), 1 + rng.below(16)) }
  var driver = Driver.new(client(["AAA", "Bb_"], forbidden: ["B_A", "_BB"]), size)
  keys = single_keys.char_list().map(char => "{char}") + longer_keys
  for _ in 0..60 {
    before = driver.plan()
    key = keys[rng.below(keys.size)]
    screen = driver.press(key)
    check_report(driver.app)
    expect plan_file.decode(plan_file.encode(driver.plan())) == driver.plan()
    if size == (80, 24) { check_total(driver.plan(), screen) }
    if key == "f" { check_filling(before, driver.plan()) }
  }
}

// Each of these makes at most one change, and leaves no dialog open.
const edits: List<Text> = [
  "3f",
  "3{down}f",
  "3{right} ",
  "3{left}\x7f",
  "3{up}c",
  "3d",
  "3ry",
  "3{up}rn",
  "3rx",
  "1{down}d",
  "1{down}m\r",
  "1{up}r2\r{escape}",
  "1sNetwork\r{escape}",
  "1a5G\r{escape}",
  "2d",
  "2a{down}\r\r{escape}",
  "4\r",
  "5\r",
]

// The plans are compared as they'd be saved, so even the order of the forbidden pairs counts.
test "u and U go back and forth through the very tables that were there" (seed: u64) {
  var rng = random.new(seed)
  var driver = Driver.new(client(["AaA", "Bb_", "_Cb"], forbidden: ["B_A", "_BB", "AC"]))
  var history: List<Text> = [plan_file.encode(driver.plan())], at = 0
  for _ in 0..40 {
    match rng.below(4) {
      0 => {
        expect driver.press("u").contains(if at > 0 { "Undone." } else { "Nothing to undo." })
        if at > 0 { at -= 1 }
      }
      1 => {
        has_later = at < history.size - 1
        expect driver.press("U").contains(if has_later { "Redone." } else { "Nothing to redo." })
        if has_later { at += 1 }
      }
      else => {
        driver.press(edits[rng.below(edits.size)])
        saved = plan_file.encode(driver.plan())
        if saved != history[at] {
          at += 1
          history.truncate(at)
          history.push(saved)
        }
      }
    }

    expect plan_file.encode(driver.plan()) == history[at]
  }
}

test "each list of pairs shows them to the end, however long the names are" (seed: u64) {
  var rng = random.new(seed)
  var plan = client(["AA_"], forbidden: ["B_A", "_BB"])
  for value in plan.rules().values() {
    plan.rename_value(value, "long ".repeat(rng.below(16)) + plan.name_of(value))
  }

  var driver = Driver.new(plan, size: (40 + rng.below(41), 100))
  forbidden = driver.press("2")
  expect ["iPhone", "UPI", "Hindi", "Card"].all(name => forbidden.contains(name))

  // The total and the title count the impossible pairs, and iPhone with Hindi is marked as one.
  uncovered = driver.press("4")
  expect uncovered.count("impossible") == 3
  expect uncovered.count("UPI") == 4 and uncovered.count("Card") == 4

  expect driver.press("3p").contains("Telugu")
}

fn total_on(edit driver: Driver) -> tui.Run {
  driver.frame().runs()[0].first_where(run => run.text.contains("pairs covered"))
    else panic("there's no total")
}

test "the total is green just when no test could add to it" {
  var driver = Driver.new(each(helpers.stuck_client(), client()))
  driver.press(down)
  for _ in 0..10 {
    is_green = total_on(edit driver).style.color == :green
    expect is_green == not driver.press("f").contains("Filled row")
  }

  expect total_on(edit driver).style.color == :green
}

test "at 80 columns, every screen shows the whole total and the screens' names" {
  var driver = Driver.new(helpers.stuck_client())
  top = driver.press(each("1", "2", "3", "4", "5", "3p", "3r", "3\r")).lines()
  expect top[0].trim() == "0 of 22 pairs covered, 1 impossible"
  expect top[1].trim() == "1 Values  2 Forbidden  3 Tests  4 Uncovered  5 Results"
}

test "the total stays beside the screens' names when it fits" {
  var driver = Driver.new(client())
  expect squeezed(driver.press("").lines()[0])
    == "1 Values 2 Forbidden 3 Tests 4 Uncovered 5 Results 0 of 15 pairs covered"
}

// With A and B in the first two settings, the third has no value left. The next pair is a hard one.
test "the total says so if more pairs may be impossible" {
  var rules = helpers.pigeonholes(12)
  for index in 2..12 {
    rules.forbidden.add(helpers.pair("_B" + "ABCDEFGHIJKL"[index..=index]))
  }

  var driver = Driver.new(helpers.plan_with(rules))
  total = total_on(edit driver)
  expect total.text.trim() == "0 of 10286 pairs covered, at least 1 impossible"
  expect total.style.color == :yellow
}

// A renamed value keeps the first word of its name, and no new value gets one that was used.
fn identity(plan: Plan, pair: Pair) -> Set<Text> {
  Set.of([pair.first, pair.second].map(value => "{plan.name_of(value).cut(' ').0}"))
}

fn random_edit(edit rng: random.Rng, step: Int) -> Text {
  line = home + down.repeat(rng.below(10))
  cell = home + down.repeat(rng.below(5)) + [left, right][rng.below(2)]
  choices: List<Text> = [
    "1{line}d",
    "1{line}m{down.repeat(rng.below(2))}\r",
    "1{line}r again\r{escape}",
    "1{line}aV{step}\r{escape}",
    "1sS{step}\rV{step}\r{escape}",
    "2a{down.repeat(rng.below(4))}\r\r{escape}",
    "2d",
    "3{cell} ",
    "3{cell}\r{down}\r{escape}",
    "3{cell}\x7f",
    "3{cell}cf",
    "3{cell}f",
    "3{cell}d",
    "3{cell}rn",
    "3{cell}rx",
    "5\r",
    "u",
    "uuU",
  ]
  choices[rng.below(choices.size)]
}

test "whatever is edited, a pair has passed only if it was in a test as that passed" (seed: u64) {
  var rng = random.new(seed)
  var driver = Driver.new(client(["AaA", "BbB", "aCb"]))
  var seen_to_pass = List<Set<Text>>()
  for step in 0..40 {
    if rng.below(3) == 0 {
      before = driver.plan()
      at = rng.below(before.rows.size + 1)
      if driver.press("3{home}{down.repeat(at)}ry").contains("Marked row") {
        held = pairs.pairs_among(pairs.values_in(before.rows[at]))
        seen_to_pass.append(held.map(pair => identity(before, pair)))
      }
    } else {
      driver.press(random_edit(edit rng, step))
    }

    plan = driver.plan()
    for pair in driver.app.document.report.findings.passed {
      expect seen_to_pass.has(identity(plan, pair))
    }
  }
}

fn count_of(plan: Plan, given: Result) -> Int { plan.results.count(result => result == given) }

test "no edit takes a result away without saying so" (seed: u64) {
  var rng = random.new(seed)
  var driver = Driver.new(helpers.covered_client("ynyn"))
  for step in 0..30 {
    before = driver.plan()
    keys = random_edit(edit rng, step)
    shown = squeezed(driver.press(keys))
    if keys.starts_with("u") { continue }
    for given in Result.all {
      is_lost = count_of(driver.plan(), given) < count_of(before, given)
      is_asked_for = shown.contains("has no result now") or shown.contains("Marked row")
      expect shown.contains("which had {given.name}") == (is_lost and not is_asked_for)
    }
  }
}

// Compares by names, as a reader of the export would.
test "no record comes to name another value without a warning" (seed: u64) {
  var rng = random.new(seed)
  var driver = Driver.new(helpers.covered_client("yny"))
  for step in 0..30 {
    before = driver.plan()

    // The name may be left as it is, or be rubbed out with Ctrl-U.
    typed = ["", " ", " again ", "\x15"][rng.below(4)]
    rename = "1{home}{down.repeat(rng.below(10))}r{typed}\r"
    keys = if rng.below(2) == 0 { rename } else { random_edit(edit rng, step).trim_suffix(escape) }
    shown = squeezed(driver.press(keys))
    driver.press(escape)

    after = driver.plan()
    if keys.starts_with("u") or after.rows.size != before.rows.size { continue }
    var gained = List<Text>()
    for at, row in after.rows {
      if before.results[at] is none { continue }
      had = pairs.values_in(before.rows[at]).map(value => before.name_of(value))
      for value in pairs.values_in(row) {
        if not had.has(after.name_of(value)) { gained.push(after.name_of(value)) }
      }
    }

    if gained.first() is some(name) {
      rows = gained.size.with_noun("row with a result now says", "rows with a result now say")
      expect shown.contains(" {rows} {name}. If that's a different value")
    } else {
      expect not shown.contains("with a result now")
    }
  }
}
