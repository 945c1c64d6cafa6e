// What a reader finds in the export. None of this is built, and it spells out the columns and the
// notes for itself, so that a slip in export.stet can't change both.
part of export

// Some CSV, and the cells that a reader finds in it.
pub spec data Table { text: List<u8>, lines: List<List<Text>> }

pub spec fn is_export_of(text: [u8], plan: Plan) -> Bool {
  any tests: Table {
    any uncovered: Table { is_made_of(text, tests, uncovered, plan) }
  }
}

spec fn is_made_of(text: [u8], tests: Table, uncovered: Table, plan: Plan) -> Bool {
  without_results = byte_order_mark.bytes + tests.text + "\r\n" + uncovered.text
  has_results = any given in plan.results { given is not none }
  csv.is_written_table(tests.text, tests.lines, ',', true)
    and lists_the_tests(tests.lines, plan)
    and marks_every_dead_end(tests.lines, plan)
    and csv.is_written_table(uncovered.text, uncovered.lines, ',', true)
    and lists_the_pairs(uncovered.lines, :uncovered, plan)
    and marks_every_impossible_pair(uncovered.lines, plan)
    and if has_results {
      any unpassed: Table {
        text == without_results + "\r\n" + unpassed.text
          and csv.is_written_table(unpassed.text, unpassed.lines, ',', true)
          and lists_the_pairs(unpassed.lines, :unpassed, plan)
      }
    } else {
      text == without_results
    }
}

// ## The tests

const columns_before_values = 1  // The test's number.
const columns_after_values = 3   // The count of its own pairs, its note and its result.

spec fn has_the_test_columns(line: [Text], plan: Plan) -> Bool {
  line.size == columns_before_values + plan.settings.size + columns_after_values
}

// Below the heading is one line for each test, in order, with each value under its setting's name.
spec fn lists_the_tests(lines: [List<Text>], plan: Plan) -> Bool {
  lines.size == 1 + plan.rows.size
    and (every line in lines { has_the_test_columns(line, plan) })
    and (every at, setting in plan.settings {
      lines[0][columns_before_values + at] == setting.name
    })
    and every at in 0..plan.rows.size { shows_test(lines[1 + at], plan, at) }
}

spec fn shows_test(line: [Text], plan: Plan, at: Int) -> Bool {
  [.., note, shown_result] = line else return false
  0 <= at < plan.rows.size
    and has_the_test_columns(line, plan)
    and is_fair_note(note, plan, at)
    and shown_result == match plan.results[at] {
      some(:passed) => "passed"
      some(:failed) => "failed"
      none => ""
    }
    and every setting, cell in plan.rows[at] {
      line[columns_before_values + setting] == (name_in(cell, plan.settings[setting]) else "")
    }
}

// A test that earns nothing says so, and no note tells the client to drop one that's of use. Just
// the whole tests go without a note, or are called only redundant.
spec fn is_fair_note(note: Str, plan: Plan, at: Int) -> Bool {
  0 <= at < plan.rows.size
    and note.starts_with("forbidden") == not is_allowed(plan.rows[at], plan.forbidden)
    and (note == "" or note == "redundant") == is_whole_test(plan.rows[at], plan.rules())
    and (note != "can't be completed" or not can_be_completed(plan.rows[at], plan.rules()))
    and if note == "redundant" or note == "partial and redundant" {
      every pair: Pair { not is_lost_without(plan.rows, at, plan.rules(), pair) }
    }
}

spec fn has_test_note(line: [Text], wanted: Str) -> Bool {
  line is [.., note, _result] and note == wanted
}

// No row that can't be run goes unmarked.
spec fn marks_every_dead_end(lines: [List<Text>], plan: Plan) -> Bool {
  lines.size == 1 + plan.rows.size and every at, row in plan.rows {
    has_test_note(lines[1 + at], "can't be completed")
      or has_test_note(lines[1 + at], "not checked")
      or not is_allowed(row, plan.forbidden)
      or can_be_completed(row, plan.rules())
  }
}

// ## The two lists of pairs

spec fn belongs_in(list: PairList, pair: Pair, plan: Plan) -> Bool {
  match list {
    :uncovered => is_uncovered(pair, plan)
    :unpassed => is_covered(plan.rows, plan.rules(), pair) and not is_passed(pair, plan)
  }
}

spec fn is_fair_pair_note(note: Str, list: PairList, pair: Pair, plan: Plan) -> Bool {
  match list {
    :uncovered => note == "" or (note == "impossible" and not can_be_tested(pair, plan.rules()))
    :unpassed => note == if is_suspect(pair, plan) { "suspect" } else { "not run" }
  }
}

// Below the heading is one line for each of the list's pairs and no other, or else just "none".
spec fn lists_the_pairs(lines: [List<Text>], list: PairList, plan: Plan) -> Bool {
  if every pair: Pair { not belongs_in(list, pair, plan) } { return lines is [_heading, ["none"]] }

  (every pair: Pair {
    if belongs_in(list, pair, plan) {
      any at in 1..lines.size { shows_pair(lines[at], list, pair, plan) }
    }
  })
    and (every at in 1..lines.size {
      any pair: Pair { shows_pair(lines[at], list, pair, plan) }
    })
    and names_no_pair_twice(lines, plan)
}

spec fn shows_pair(line: [Text], list: PairList, pair: Pair, plan: Plan) -> Bool {
  [.., note] = line else return false
  belongs_in(list, pair, plan)
    and names_pair(line, pair, plan)
    and is_fair_pair_note(note, list, pair, plan)
}

spec fn names_pair(line: [Text], pair: Pair, plan: Plan) -> Bool {
  [_number, setting, value, other_setting, other_value, _note] = line else return false
  exists_in(plan.settings, pair.first)
    and exists_in(plan.settings, pair.second)
    and setting == plan.settings[pair.first.setting].name
    and value == plan.settings[pair.first.setting].values[pair.first.index]
    and other_setting == plan.settings[pair.second.setting].name
    and other_value == plan.settings[pair.second.setting].values[pair.second.index]
}

spec fn names_no_pair_twice(lines: [List<Text>], plan: Plan) -> Bool {
  every pair: Pair {
    every at in 1..lines.size {
      every earlier in 1..at {
        not (names_pair(lines[at], pair, plan) and names_pair(lines[earlier], pair, plan))
      }
    }
  }
}

spec fn has_line_for(pair: Pair, lines: [List<Text>], plan: Plan) -> Bool {
  any at in 1..lines.size { names_pair(lines[at], pair, plan) }
}

spec fn has_pair_note(line: [Text], wanted: Str) -> Bool { line is [.., note] and note == wanted }

// Unless the heading warns of it, each uncovered pair is marked, or some whole test can hold it.
spec fn marks_every_impossible_pair(lines: [List<Text>], plan: Plan) -> Bool {
  lines.size > 0
    and (has_pair_note(lines[0], pairs_warning) or every pair: Pair {
      if is_uncovered(pair, plan) and not can_be_tested(pair, plan.rules()) {
        any at in 1..lines.size {
          shows_pair(lines[at], :uncovered, pair, plan) and has_pair_note(lines[at], "impossible")
        }
      }
    })
}

// The lists leave out no pair that's neither forbidden nor passed, and have none twice.
pub proof fn unpassed_pairs_are_listed_once(
  uncovered: Table,
  unpassed: Table,
  plan: Plan,
  pair: Pair,
) {
  require lists_the_pairs(uncovered.lines, :uncovered, plan)
  require lists_the_pairs(unpassed.lines, :unpassed, plan)
  require is_allowed_pair(pair, plan.rules()) and not is_passed(pair, plan)

  claim has_line_for(pair, uncovered.lines, plan) != has_line_for(pair, unpassed.lines, plan)
  claim names_no_pair_twice(uncovered.lines, plan) and names_no_pair_twice(unpassed.lines, plan)
}

// ## What the tests' lines need from the report

spec fn is_fair_status(status: Status, plan: Plan, at: Int) -> Bool {
  0 <= at < plan.rows.size
    and (status is :no_coverage(:forbidden(_))) == not is_allowed(plan.rows[at], plan.forbidden)
    and (status is not :no_coverage(:dead_end) or not can_be_completed(plan.rows[at], plan.rules()))
    and (status is not :no_coverage(:not_checked) or not is_whole_test(plan.rows[at], plan.rules()))
    and if status is :redundant {
      every pair: Pair { not is_lost_without(plan.rows, at, plan.rules(), pair) }
    }
}
