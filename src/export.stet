// Writes the tests, and below them the pairs that are still uncovered, as one sheet of CSV.
import csv
import ./pairs { Pair, Row }
import ./plan { Plan }
import ./report { Report, Status }

// Without this, Excel garbles names that aren't ASCII.
const byte_order_mark = "\u{feff}"

pub fn to_csv(plan: Plan) -> Text {
  current = Report.of(plan)
  byte_order_mark + test_table(plan, current) + "\r\n" + uncovered_table(plan, current)
}

// Every column is text, so that a spreadsheet doesn't turn version 1.10 into 1.1.
fn sheet(lines: [List<Text>]) -> Text {
  var writer = csv.Writer.for_people(',', lines[0].map(_ => csv.ColumnFormat.words))
  for line in lines { writer.write_row(line) }
  writer.take_text()
}

fn test_table(plan: Plan, current: Report) -> Text {
  var heading: List<Text> = ["Test"]
  heading.extend(plan.settings.map(setting => setting.name))
  heading.extend(["Pairs only it covers", "Note"])

  var lines: List<List<Text>> = [heading]
  for at, row in plan.rows {
    var line: List<Text> = ["{at + 1}"]
    for setting in 0..row.size { line.push(plan.cell_name(row, setting) else "") }
    line.push("{current.rows[at].own_pairs.size}")
    line.push(row_note(plan, row, current.rows[at].status))
    lines.push(line)
  }

  sheet(lines)
}

fn row_note(plan: Plan, row: Row, status: Status) -> Text {
  is_partial = row.has(:blank)
  match status {
    :forbidden(pair) => "forbidden: {plan.describe(pair)}"
    :dead_end => "can't be completed"
    :redundant => if is_partial { "partial and redundant" } else { "redundant" }
    :no_pairs | :needed => if is_partial { "partial" } else { "" }
  }
}

fn uncovered_table(plan: Plan, current: Report) -> Text {
  var lines: List<List<Text>> = [
    ["Uncovered pair", "Setting", "Value", "Other setting", "Other value", "Note"],
  ]
  for pair in current.uncovered {
    lines.push([
      "{lines.size}",
      plan.settings[pair.first.setting].name,
      plan.name_of(pair.first),
      plan.settings[pair.second.setting].name,
      plan.name_of(pair.second),
      if current.impossible.has(pair) { "impossible" } else { "" },
    ])
  }

  if current.uncovered.is_empty() { lines.push(["none"]) }
  sheet(lines)
}
