// Writes one sheet of CSV: the tests, the pairs that are still uncovered and, once any test has a
// result, the covered pairs that haven't passed. specs/export.stet says what a reader finds there.
import csv
import ./coverage { is_covered, is_lost_without }
import ./findings { is_passed, is_suspect }
import ./pairs { Pair, is_allowed }
import ./plan { Plan, exists_in, name_in }
import ./report {
  Report, RowReport, Status, has_fair_findings, has_fair_impossible, has_fair_labels,
  has_fair_uncovered, is_uncovered,
}
import ./rules { can_be_completed, can_be_tested, is_allowed_pair, is_whole_test }

part specs/export

// Without this, Excel garbles names that aren't ASCII.
const byte_order_mark = "\u{feff}"

// This takes the place of the heading "Note" when some pairs' notes may be missing.
const pairs_warning = "Note (the search stopped early: more pairs may be impossible)"

pub fn to_csv(plan: Plan) -> Text {
  claim is_export_of(result, plan)

  current = Report.of(plan)
  tests = sheet(test_lines(plan, current))
  uncovered = sheet(uncovered_lines(plan, current))
  without_results = byte_order_mark + tests + "\r\n" + uncovered
  if not plan.has_results() { return without_results }
  unpassed = sheet(unpassed_lines(plan, current))
  without_results + "\r\n" + unpassed
}

// Every column is text, so that a spreadsheet doesn't turn version 1.10 into 1.1.
fn sheet(lines: [List<Text>]) -> Text {
  proved require every line in lines { line.size > 0 }

  claim csv.is_written_table(result, lines, ',', true)

  var writer = csv.Writer.for_people(',', lines[0].map(_ => csv.ColumnFormat.words))
  for at, line in lines {
    spec before = writer.pending_text()
    writer.write_row(line)
    proof csv.written_table_grows(writer.pending_text(), before, lines, at, writer)
  }

  writer.take_text()
}

// ## The tests

fn test_lines(plan: Plan, current: Report) -> List<List<Text>> {
  proved require has_fair_labels(current, plan)
  proved require every at, row in current.rows { is_fair_status(row.status, plan, at) }

  claim lists_the_tests(result, plan) and marks_every_dead_end(result, plan)

  var heading: List<Text> = ["Test"]
  heading.extend(plan.settings.map(setting => setting.name))
  heading.push("Pairs only it covers")
  heading.push("Note")
  heading.push("Result")

  var lines: List<List<Text>> = [heading]
  for at, row in current.rows { lines.push(test_line(plan, at, row)) }
  lines
}

fn test_line(plan: Plan, at: Size, reported: RowReport) -> List<Text> {
  proved require is_fair_status(reported.status, plan, at)

  claim shows_test(result, plan, at)
  claim if reported.status is :no_coverage(:dead_end) {
    has_test_note(result, "can't be completed")
  }

  claim if reported.status is :no_coverage(:not_checked) { has_test_note(result, "not checked") }

  row = plan.rows[at]
  var line: List<Text> = ["{at + 1}"]
  for setting in 0..row.size {
    invariant line.size == 1 + setting and every done in 0..setting {
      line[1 + done] == (name_in(row[done], plan.settings[done]) else "")
    }

    line.push(plan.cell_name(row, setting) else "")
  }

  line.push("{reported.own_pairs.size}")
  line.push(row_note(plan, at, reported.status))
  line.push(plan.results[at]?.name else "")
  line
}

fn row_note(plan: Plan, at: Size, status: Status) -> Text {
  proved require is_fair_status(status, plan, at)

  claim is_fair_note(result, plan, at)
  claim if status is :no_coverage(:dead_end) { result == "can't be completed" }
  claim if status is :no_coverage(:not_checked) { result == "not checked" }

  is_partial = plan.rules().has_fillable_blank(plan.rows[at])
  match status {
    :no_coverage(:forbidden(pair)) => "forbidden: {plan.describe(pair)}"
    :no_coverage(:dead_end) => "can't be completed"
    :no_coverage(:not_checked) => "not checked"
    :redundant => if is_partial { "partial and redundant" } else { "redundant" }
    :no_pairs | :needed | :record | :holds_suspect => if is_partial { "partial" } else { "" }
  }
}

// ## The two lists of pairs

// Each list marks some of its pairs, in its last column.
table PairList | heading: Str      | marked_note: Str | other_note: Str {
  uncovered    | "Uncovered pair"  | "impossible"     | ""
  unpassed     | "Pair not passed" | "suspect"        | "not run"
}

fn PairList.note(self, is_marked: Bool) -> Str {
  if is_marked { @marked_note } else { @other_note }
}

fn uncovered_lines(plan: Plan, current: Report) -> List<List<Text>> {
  proved require has_fair_uncovered(current, plan) and has_fair_impossible(current, plan)

  claim lists_the_pairs(result, :uncovered, plan) and marks_every_impossible_pair(result, plan)
  claim every line in result { line.size > 0 }

  note_heading = if current.is_fully_searched { "Note" } else { pairs_warning }
  pair_lines(plan, :uncovered, current.uncovered, current.impossible, note_heading)
}

fn unpassed_lines(plan: Plan, current: Report) -> List<List<Text>> {
  proved require has_fair_uncovered(current, plan) and has_fair_findings(current, plan)

  claim lists_the_pairs(result, :unpassed, plan)
  claim every line in result { line.size > 0 }

  unpassed = Set.of(pairs.pairs_among(plan.rules().values()).filter(pair => {
    not plan.forbidden.has(pair)
      and not current.uncovered.has(pair)
      and not current.findings.passed.has(pair)
  }))

  pair_lines(plan, :unpassed, unpassed, current.findings.suspects, "Note")
}

fn pair_lines(
  plan: Plan,
  list: PairList,
  listed: Set<Pair>,
  marked: Set<Pair>,
  note_heading: Str,
) -> List<List<Text>> {
  proved require every pair: Pair { listed.has(pair) == belongs_in(list, pair, plan) }
  proved require every pair in listed {
    is_fair_pair_note(list.note(marked.has(pair)), list, pair, plan)
  }

  claim lists_the_pairs(result, list, plan)
  claim result.size > 0 and has_pair_note(result[0], note_heading)
  claim every line in result { line.size > 0 }
  claim every pair in listed {
    any at in 1..result.size {
      shows_pair(result[at], list, pair, plan)
        and has_pair_note(result[at], list.note(marked.has(pair)))
    }
  }

  heading: List<Text> = [
    list.heading,
    "Setting",
    "Value",
    "Other setting",
    "Other value",
    note_heading,
  ]
  var lines: List<List<Text>> = [heading]
  for pair in listed {
    invariant every at in 1..lines.size {
      done = listed.key_at(at - 1)
      shows_pair(lines[at], list, done, plan)
        and has_pair_note(lines[at], list.note(marked.has(done)))
    }

    lines.push(pair_line(plan, lines.size, pair, list.note(marked.has(pair))))
  }

  if listed.is_empty() { lines.push(["none"]) }
  lines
}

fn pair_line(plan: Plan, number: Size, pair: Pair, note: Str) -> List<Text> {
  [
    "{number}",
    plan.settings[pair.first.setting].name,
    plan.name_of(pair.first),
    plan.settings[pair.second.setting].name,
    plan.name_of(pair.second),
    note,
  ]
}
