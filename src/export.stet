// Writes one sheet of CSV: the tests, the pairs that are still uncovered and, once any test has a
// result, the covered pairs that haven't passed.
import csv
import ./coverage { is_covered, is_lost_without }
import ./findings { is_passed, is_suspect }
import ./pairs { Pair, is_allowed }
import ./plan { Plan, exists_in, name_in }
import ./report { Report, RowReport, Status, is_uncovered }
import ./rules { can_be_completed, can_be_tested, is_allowed_pair, is_whole_test }

// Without this, Excel garbles names that aren't ASCII.
const byte_order_mark = "\u{feff}"

// This takes the place of the heading "Note" when some pairs' notes may be missing.
const pairs_warning = "Note (the search stopped early: more pairs may be impossible)"

// Some CSV, and the cells that a reader finds in it.
pub spec data Table { text: List<u8>, lines: List<List<Text>> }

pub spec fn is_export_of(text: [u8], plan: Plan) -> Bool {
  any tests: Table {
    any gaps: Table {
      any rest: Table { is_made_of(text, tests, gaps, rest, plan) }
    }
  }
}

spec fn is_made_of(text: [u8], tests: Table, gaps: Table, rest: Table, plan: Plan) -> Bool {
  first_two = byte_order_mark.bytes + tests.text + "\r\n" + gaps.text
  has_results = any given in plan.results { given is not none }
  (if has_results {
    text == first_two + "\r\n" + rest.text
      and csv.is_written_table(rest.text, rest.lines, ',', true)
      and lists_the_unpassed_pairs(rest.lines, plan)
  } else {
    text == first_two
  })
    and csv.is_written_table(tests.text, tests.lines, ',', true)
    and csv.is_written_table(gaps.text, gaps.lines, ',', true)
    and lists_the_tests(tests.lines, plan)
    and lists_the_uncovered_pairs(gaps.lines, plan)
    and marks_every_dead_end(tests.lines, plan)
    and marks_every_impossible_pair(gaps.lines, plan)
}

// Below the heading is one line for each test, in order, with each value under its setting's name.
spec fn lists_the_tests(lines: [List<Text>], plan: Plan) -> Bool {
  lines.size == 1 + plan.rows.size
    and (every line in lines { line.size == plan.settings.size + 4 })
    and (every column, setting in plan.settings { lines[0][1 + column] == setting.name })
    and every at in 0..plan.rows.size { shows_test(lines[1 + at], plan, at) }
}

spec fn shows_test(line: [Text], plan: Plan, at: Int) -> Bool {
  0 <= at < plan.rows.size
    and line.size == plan.settings.size + 4
    and is_fair_note(line[line.size - 2], plan, at)
    and line[line.size - 1] == match plan.results[at] {
      some(:passed) => "passed"
      some(:failed) => "failed"
      none => ""
    }
    and every column, cell in plan.rows[at] {
      line[1 + column] == (name_in(cell, plan.settings[column]) else "")
    }
}

// A test that earns nothing says so, and no note tells the client to drop one that's of use. Just
// the whole tests go without a note, or are called only redundant.
spec fn is_fair_note(note: Str, plan: Plan, at: Int) -> Bool {
  0 <= at < plan.rows.size
    and note.starts_with("forbidden") == not is_allowed(plan.rows[at], plan.forbidden)
    and (note == "" or note == "redundant") == is_whole_test(plan.rows[at], plan.rules())
    and (note != "can't be completed" or not can_be_completed(plan.rows[at], plan.rules()))
    and if note == "redundant" or note == "partial and redundant" {
      every pair: Pair { not is_lost_without(plan.rows, at, plan.rules(), pair) }
    }
}

// Below the heading is one line for each uncovered pair and no other line, or else just "none".
spec fn lists_the_uncovered_pairs(lines: [List<Text>], plan: Plan) -> Bool {
  if every pair: Pair { not is_uncovered(pair, plan) } {
    return lines.size == 2 and lines[1].size == 1 and lines[1][0] == "none"
  }

  (every pair: Pair {
    if is_uncovered(pair, plan) {
      any at in 1..lines.size { shows_pair(lines[at], pair, plan) }
    }
  })
    and (every at in 1..lines.size {
      any pair: Pair { shows_pair(lines[at], pair, plan) }
    })
    and names_no_pair_twice(lines, plan)
}

// The same, for each covered pair that hasn't passed.
spec fn lists_the_unpassed_pairs(lines: [List<Text>], plan: Plan) -> Bool {
  if every pair: Pair { not is_unpassed(pair, plan) } {
    return lines.size == 2 and lines[1].size == 1 and lines[1][0] == "none"
  }

  (every pair: Pair {
    if is_unpassed(pair, plan) {
      any at in 1..lines.size { shows_unpassed_pair(lines[at], pair, plan) }
    }
  })
    and (every at in 1..lines.size {
      any pair: Pair { shows_unpassed_pair(lines[at], pair, plan) }
    })
    and names_no_pair_twice(lines, plan)
}

spec fn has_line_for(pair: Pair, lines: [List<Text>], plan: Plan) -> Bool {
  any at in 1..lines.size { names_pair(lines[at], pair, plan) }
}

spec fn names_no_pair_twice(lines: [List<Text>], plan: Plan) -> Bool {
  every pair: Pair {
    every at in 1..lines.size {
      every earlier in 1..at {
        not (names_pair(lines[at], pair, plan) and names_pair(lines[earlier], pair, plan))
      }
    }
  }
}

spec fn is_unpassed(pair: Pair, plan: Plan) -> Bool {
  is_covered(plan.rows, plan.rules(), pair) and not is_passed(pair, plan)
}

spec fn names_pair(line: [Text], pair: Pair, plan: Plan) -> Bool {
  exists_in(plan.settings, pair.first)
    and exists_in(plan.settings, pair.second)
    and line.size == 6
    and line[1] == plan.settings[pair.first.setting].name
    and line[2] == plan.settings[pair.first.setting].values[pair.first.index]
    and line[3] == plan.settings[pair.second.setting].name
    and line[4] == plan.settings[pair.second.setting].values[pair.second.index]
}

spec fn shows_pair(line: [Text], pair: Pair, plan: Plan) -> Bool {
  is_uncovered(pair, plan)
    and names_pair(line, pair, plan)
    and (line[5] == "" or (line[5] == "impossible" and not can_be_tested(pair, plan.rules())))
}

spec fn shows_unpassed_pair(line: [Text], pair: Pair, plan: Plan) -> Bool {
  is_unpassed(pair, plan)
    and names_pair(line, pair, plan)
    and line[5] == if is_suspect(pair, plan) { "suspect" } else { "not run" }
}

spec fn ends_in(line: [Text], cell: Str) -> Bool { line.size > 0 and line[line.size - 1] == cell }

// A test's note comes just before its result.
spec fn has_note(line: [Text], note: Str) -> Bool { line.size > 1 and line[line.size - 2] == note }

// No row that can't be run goes unmarked.
spec fn marks_every_dead_end(lines: [List<Text>], plan: Plan) -> Bool {
  lines.size == 1 + plan.rows.size and every at, row in plan.rows {
    has_note(lines[1 + at], "can't be completed")
      or has_note(lines[1 + at], "not checked")
      or not is_allowed(row, plan.forbidden)
      or can_be_completed(row, plan.rules())
  }
}

// Unless the heading warns of it, each uncovered pair is marked, or some whole test can hold it.
spec fn marks_every_impossible_pair(lines: [List<Text>], plan: Plan) -> Bool {
  lines.size > 0
    and (ends_in(lines[0], pairs_warning) or every pair: Pair {
      if is_uncovered(pair, plan) and not can_be_tested(pair, plan.rules()) {
        any at in 1..lines.size {
          shows_pair(lines[at], pair, plan) and lines[at][5] == "impossible"
        }
      }
    })
}

// The lists leave out no pair that's neither forbidden nor passed, and have none twice.
pub proof fn unpassed_pairs_are_listed_once(gaps: Table, rest: Table, plan: Plan, pair: Pair) {
  require lists_the_uncovered_pairs(gaps.lines, plan) and lists_the_unpassed_pairs(rest.lines, plan)
  require is_allowed_pair(pair, plan.rules()) and not is_passed(pair, plan)

  claim has_line_for(pair, gaps.lines, plan) != has_line_for(pair, rest.lines, plan)
  claim names_no_pair_twice(gaps.lines, plan) and names_no_pair_twice(rest.lines, plan)
}

pub fn to_csv(plan: Plan) -> Text {
  claim is_export_of(result, plan)

  current = Report.of(plan)
  tests = sheet(test_lines(plan, current))
  gaps = sheet(uncovered_lines(plan, current))
  first_two = byte_order_mark + tests + "\r\n" + gaps
  if not plan.has_results() { return first_two }
  rest = sheet(unpassed_lines(plan, current))
  first_two + "\r\n" + rest
}

// Every column is text, so that a spreadsheet doesn't turn version 1.10 into 1.1.
fn sheet(lines: [List<Text>]) -> Text {
  proved require every line in lines { line.size > 0 }

  claim csv.is_written_table(result, lines, ',', true)

  var writer = csv.Writer.for_people(',', lines[0].map(_ => csv.ColumnFormat.words))
  for at, line in lines {
    spec before = writer.pending_text()
    writer.write_row(line)
    proof csv.written_table_grows(writer.pending_text(), before, lines, at, writer)
  }

  writer.take_text()
}

fn test_lines(plan: Plan, current: Report) -> List<List<Text>> {
  proved require current.rows.size == plan.rows.size
  proved require every at, row in current.rows { is_fair_status(row.status, plan, at) }
  proved require every at, row in current.rows {
    row.status is :no_coverage(_) or can_be_completed(plan.rows[at], plan.rules())
  }

  claim lists_the_tests(result, plan) and marks_every_dead_end(result, plan)

  var heading: List<Text> = ["Test"]
  heading.extend(plan.settings.map(setting => setting.name))
  heading.push("Pairs only it covers")
  heading.push("Note")
  heading.push("Result")

  var lines: List<List<Text>> = [heading]
  for at, row in current.rows { lines.push(test_line(plan, at, row)) }
  lines
}

fn test_line(plan: Plan, at: Size, reported: RowReport) -> List<Text> {
  proved require is_fair_status(reported.status, plan, at)

  claim shows_test(result, plan, at)
  claim if reported.status is :no_coverage(:dead_end) { has_note(result, "can't be completed") }
  claim if reported.status is :no_coverage(:not_checked) { has_note(result, "not checked") }

  row = plan.rows[at]
  var line: List<Text> = ["{at + 1}"]
  for setting in 0..row.size {
    invariant line.size == 1 + setting and every done in 0..setting {
      line[1 + done] == (name_in(row[done], plan.settings[done]) else "")
    }

    line.push(plan.cell_name(row, setting) else "")
  }

  line.push("{reported.own_pairs.size}")
  line.push(row_note(plan, at, reported.status))
  line.push(plan.results[at]?.name else "")
  line
}

spec fn is_fair_status(status: Status, plan: Plan, at: Int) -> Bool {
  0 <= at < plan.rows.size
    and (status is :no_coverage(:forbidden(_))) == not is_allowed(plan.rows[at], plan.forbidden)
    and (status is not :no_coverage(:dead_end) or not can_be_completed(plan.rows[at], plan.rules()))
    and (status is not :no_coverage(:not_checked) or not is_whole_test(plan.rows[at], plan.rules()))
    and if status is :redundant {
      every pair: Pair { not is_lost_without(plan.rows, at, plan.rules(), pair) }
    }
}

fn row_note(plan: Plan, at: Size, status: Status) -> Text {
  proved require is_fair_status(status, plan, at)

  claim is_fair_note(result, plan, at)
  claim if status is :no_coverage(:dead_end) { result == "can't be completed" }
  claim if status is :no_coverage(:not_checked) { result == "not checked" }

  is_partial = plan.rules().has_fillable_blank(plan.rows[at])
  match status {
    :no_coverage(:forbidden(pair)) => "forbidden: {plan.describe(pair)}"
    :no_coverage(:dead_end) => "can't be completed"
    :no_coverage(:not_checked) => "not checked"
    :redundant => if is_partial { "partial and redundant" } else { "redundant" }
    :no_pairs | :needed | :record | :holds_suspect => if is_partial { "partial" } else { "" }
  }
}

fn uncovered_lines(plan: Plan, current: Report) -> List<List<Text>> {
  proved require every pair: Pair { current.uncovered.has(pair) == is_uncovered(pair, plan) }
  proved require every pair in current.impossible { not can_be_tested(pair, plan.rules()) }
  proved require if current.is_fully_searched {
    every pair in current.uncovered {
      current.impossible.has(pair) or can_be_tested(pair, plan.rules())
    }
  }

  claim lists_the_uncovered_pairs(result, plan) and marks_every_impossible_pair(result, plan)
  claim every line in result { line.size > 0 }

  note_heading = if current.is_fully_searched { "Note" } else { pairs_warning }
  var lines: List<List<Text>> = [pair_heading("Uncovered pair", note_heading)]
  for pair in current.uncovered {
    invariant every at in 1..lines.size {
      listed = current.uncovered.key_at(at - 1)
      shows_pair(lines[at], listed, plan)
        and (lines[at][5] == "impossible") == current.impossible.has(listed)
    }

    note = if current.impossible.has(pair) { "impossible" } else { "" }
    lines.push(pair_line(plan, lines.size, pair, note))
  }

  if current.uncovered.is_empty() { lines.push(["none"]) }
  lines
}

fn unpassed_lines(plan: Plan, current: Report) -> List<List<Text>> {
  proved require every pair: Pair { current.uncovered.has(pair) == is_uncovered(pair, plan) }
  proved require every pair: Pair { current.findings.passed.has(pair) == is_passed(pair, plan) }
  proved require every pair: Pair {
    current.findings.suspects.has(pair) == is_suspect(pair, plan)
  }

  proved require every pair in plan.forbidden { not is_covered(plan.rows, plan.rules(), pair) }

  claim lists_the_unpassed_pairs(result, plan)
  claim every line in result { line.size > 0 }

  unpassed = Set.of(pairs.pairs_among(plan.rules().values()).filter(pair => {
    not plan.forbidden.has(pair)
      and not current.uncovered.has(pair)
      and not current.findings.passed.has(pair)
  }))

  prove every pair: Pair { unpassed.has(pair) == is_unpassed(pair, plan) }

  var lines: List<List<Text>> = [pair_heading("Pair not passed", "Note")]
  for pair in unpassed {
    invariant every at in 1..lines.size {
      shows_unpassed_pair(lines[at], unpassed.key_at(at - 1), plan)
    }

    note = if current.findings.suspects.has(pair) { "suspect" } else { "not run" }
    lines.push(pair_line(plan, lines.size, pair, note))
  }

  if unpassed.is_empty() { lines.push(["none"]) }
  lines
}

fn pair_heading(first: Str, last: Str) -> List<Text> {
  [first, "Setting", "Value", "Other setting", "Other value", last]
}

fn pair_line(plan: Plan, number: Size, pair: Pair, note: Str) -> List<Text> {
  [
    "{number}",
    plan.settings[pair.first.setting].name,
    plan.name_of(pair.first),
    plan.settings[pair.second.setting].name,
    plan.name_of(pair.second),
    note,
  ]
}
