// Short ways to write rows and pairs in tests.
import random
import ./pairs { Cell, Pair, Row, Value }
import ./plan { Plan, Result }
import ./rules { Rules }

// Reads a row such as "A_b". A capital is a typed cell, a small letter is a filled one, and _ is a
// blank. A and a are the setting's first value.
pub fn row(letters: Str) -> Row {
  letters.bytes.map(letter => match letter {
    'A'..='Z' => Cell.typed(letter - 'A')
    'a'..='z' => Cell.filled(letter - 'a')
    else => Cell.blank
  })
}

// Reads a pair, which is written as a row that holds nothing else.
pub fn pair(letters: Str) -> Pair {
  [first, second] = pairs.values_in(row(letters)) else panic("a pair has two values")
  Pair { first, second }
}

pub fn pair_set(written: [Str]) -> Set<Pair> { Set.of(written.map(letters => pair(letters))) }

// Every two settings have to differ, and there's one value too few for that. A search has to try
// nearly every order of the values to find out.
pub fn pigeonholes(value_count: Size) -> Rules {
  var rules = Rules { sizes: List.filled(value_count + 1, value_count), forbidden: Set() }
  for both in pairs.pairs_among(rules.values()) {
    if both.first.index == both.second.index { rules.forbidden.add(both) }
  }

  rules
}

// The same, but the last setting has one more value, M, which goes with everything. A row that has
// another value there can't be completed, and the search can't find that out in time.
pub fn pigeonholes_with_spare() -> Rules {
  var rules = pigeonholes(12)
  rules.sizes[12] += 1
  rules
}

// Makes rules for four settings, where about a third of the pairs are forbidden, so that dead ends
// are common.
pub fn random_rules(edit rng: random.Rng) -> Rules {
  var rules = Rules { sizes: List.filled_by(4, _ => 1 + rng.below(3)), forbidden: Set() }
  rules.forbidden = Set.of(pairs.pairs_among(rules.values()).filter(_ => rng.below(3) == 0))
  rules
}

pub fn random_row(edit rng: random.Rng, rules: Rules) -> Row {
  rules.sizes.map(size => match rng.below(6) {
    0 => Cell.typed(rng.below(size))
    1 => Cell.filled(rng.below(size))
    else => Cell.blank
  })
}

// Tries every way to fill the blanks, and returns those that have no forbidden pair.
pub fn all_completions(partial: Row, rules: Rules) -> List<Row> {
  blanks = List.filled_by(partial.size, at => partial[at] is :blank and rules.sizes[at] > 0)
  setting = blanks.find(true) else {
    is_forbidden = rules.forbidden.any(both => [both.first, both.second].all(value => {
      partial[value.setting] is :typed(index) | :filled(index) and index == value.index
    }))

    return if is_forbidden { [] } else { [partial] }
  }

  var found = List<Row>(), next = copy partial
  for index in 0..rules.sizes[setting] {
    next[setting] = :filled(index)
    found.append(all_completions(next, rules))
  }

  found
}

// A client with three settings, where an iPhone can't pay by UPI.
pub fn client(rows: [Str] = [], forbidden: [Str] = ["B_A"]) -> Plan {
  settings = ["Device: Pixel, iPhone", "Language: Telugu, Hindi, Urdu", "Payment: UPI, Card"]
  written_plan(settings, forbidden, rows)
}

// A client with four settings, where no payment goes with both iPhone and Hindi. Unless other rows
// are given, it has just one, with iPhone, Hindi and 4G.
pub fn stuck_client(rows: [Str] = ["BBA_"]) -> Plan {
  settings = [
    "Device: Pixel, iPhone",
    "Language: Telugu, Hindi",
    "Network: 4G, WiFi",
    "Payment: UPI, Card",
  ]
  written_plan(settings, ["B__A", "_B_B"], rows)
}

// A client with two values for each setting, and four rows that cover every pair. Each letter of
// `results` marks a row: y as passed, n as failed, and _ not at all.
pub fn covered_client(results: Str = "") -> Plan {
  settings = ["Device: Pixel, iPhone", "Language: Telugu, Hindi", "Payment: UPI, Card"]
  with_results(written_plan(settings, [], ["AAA", "ABB", "BAB", "BBA"]), results)
}

// A client that's retiring Pixel 7, which rows 1 and 2 have. Results are written as above.
pub fn retiring_client(results: Str = "") -> Plan {
  with_results(two_pixels(["A_B", "C_A"], ["AAA", "aBA", "BAB", "CBB"]), results)
}

// A client with two rows for Pixel 7 and then one for iPhone. Results are written as above.
pub fn tested_client(results: Str = "yn") -> Plan {
  with_results(two_pixels([], ["AAA", "ABA", "CBB"]), results)
}

// The same rows, where only the first has a result, and an iPhone can't pay by UPI.
pub fn started_client() -> Plan {
  with_results(two_pixels(["C_A"], ["AAA", "ABA", "CBB"]), "y")
}

fn two_pixels(forbidden: [Str], rows: [Str]) -> Plan {
  settings = ["Device: Pixel 7, Pixel 8, iPhone", "Language: Telugu, Hindi", "Payment: UPI, Card"]
  written_plan(settings, forbidden, rows)
}

// A row needn't be whole, since later edits can leave any row with a result.
pub fn with_results(take made: Plan, results: Str) -> Plan {
  for at, letter in results.bytes {
    if letter != '_' {
      made.restore_result(at, if letter == 'y' { :passed } else { :failed })
    }
  }

  made
}

// Each setting is written as in "Device: Pixel 7, iPhone".
fn written_plan(settings: [Str], forbidden: [Str], rows: [Str]) -> Plan {
  var made = Plan.new()
  for setting, line in settings {
    (name, some(values)) = line.cut(':') else panic("a setting's name ends with a colon")
    made.add_setting(name)
    for value in values.split(',') { made.add_value(setting, value) }
  }

  for letters in forbidden { made.forbid(pair(letters)) }
  with_rows(made, rows.map(letters => row(letters)))
}

pub fn with_rows(take made: Plan, rows: [Row]) -> Plan {
  for at, cells in rows {
    made.add_row()
    for setting, cell in cells { made.set_cell(at, setting, cell) }
  }

  made
}

pub fn plan_with(given: Rules) -> Plan {
  var made = Plan.new()
  for setting, size in given.sizes {
    made.add_setting("S{setting}")
    for index in 0..size { made.add_value(setting, "v{index}") }
  }

  for both in given.forbidden { made.forbid(both) }
  made
}

// A table of six rows, most of them partial, under random rules.
pub fn random_plan(edit rng: random.Rng) -> Plan {
  rules = random_rules(edit rng)
  with_rows(plan_with(rules), List.filled_by(6, _ => random_row(edit rng, rules)))
}

// A table of ten rows, about half of them whole, where any row may have a result.
pub fn random_marked_plan(edit rng: random.Rng) -> Plan {
  rules = random_rules(edit rng)
  wholes = all_completions(pairs.blank_row(rules.sizes.size), rules)
  rows = List.filled_by(10, _ => {
    if wholes.is_empty() or rng.below(2) == 0 { return random_row(edit rng, rules) }
    wholes[rng.below(wholes.size)]
  })

  results = rows.map(_ => ["y", "n", "n", "_"][rng.below(4)]).join("")
  with_results(with_rows(plan_with(rules), rows), results)
}

// The numbers of the rows that have this result, hold the pair and can be completed.
pub fn rows_earning(plan: Plan, both: Pair, given: Result) -> List<Int> {
  var numbers = List<Int>()
  for at, cells in plan.rows {
    if plan.results[at] != given or not pairs.has_pair(cells, both) { continue }
    if not all_completions(cells, plan.rules()).is_empty() { numbers.push(at + 1) }
  }

  numbers
}
