// Draws the rows as a table. Below the last is one more line, which stands for a new row.
import extra/term_ui as ui
import extra/tui { Style }
import ./document { Document }
import ./notice { problem_style }
import ./pairs { Cell, Pair }
import ./plan { Plan, Result, Setting }
import ./report { RowReport }

pub data Cursor { row: Size = 0, setting: Size = 0 }

const number_width = 5
const max_name_width = 20
const min_status_width = 28  // The results, if there are any, take their column out of this.
const result_width = 7
const frame_width = 3  // The panel's borders, and the scrollbar.

// A cell has room for the mark of a filled value, and for the cursor's brackets.
const mark_width = 3

type Column { setting: Size, width: Size }

fn width_of(setting: Setting) -> Size {
  var widest = tui.display_width(setting.name)
  for name in setting.values { widest = max(widest, tui.display_width(name)) }
  min(widest, max_name_width) + mark_width
}

// Settings that don't all fit are shown a page at a time. This returns the cursor's page.
fn visible_columns(plan: Plan, cursor: Cursor, room: Int) -> List<Column> {
  var page = List<Column>()
  for setting in 0..plan.settings.size {
    width = width_of(plan.settings[setting])
    if page.sum(column => column.width) + width > room {
      if setting > cursor.setting { break }
      page.clear()
    }

    page.push(Column { setting, width })
  }

  page
}

// Returns the selected row, which the arrows and the mouse may have changed.
pub fn show(document: Document, cursor: Cursor) -> Size {
  plan = document.plan.value
  has_results = plan.has_results()
  var selected = cursor.row
  ui.with_size((width, _) => {
    columns = visible_columns(plan, cursor, width - frame_width - number_width - min_status_width)
    ui.panel(title(columns, plan), height: :fill, () => {
      heading(columns, plan)
      selected = ui.list("rows", plan.rows.size + 1, cursor.row, at => ui.row(() => {
        number = if at < plan.rows.size { "{at + 1}" } else { "new" }
        ui.label(number, width: :fixed(number_width))
        if has_results {
          result_cell(if at < plan.rows.size { plan.results[at] } else { none })
        }

        for column in columns {
          has_cursor = cursor == Cursor { row: at, setting: column.setting }
          cell(plan, at, column, has_cursor)
        }

        if document.report.rows.get(at) is some(row) { status(plan, row, width) }
      }))
    })
  })

  selected
}

fn title(columns: [Column], plan: Plan) -> Text {
  if columns.size == plan.settings.size { return "Tests" }
  first = columns[0].setting + 1
  "Tests, settings {first} to {first + columns.size - 1} of {plan.settings.size}"
}

fn heading(columns: [Column], plan: Plan) {
  style = Style { bold: true }
  ui.row(() => {
    ui.label("#", style: style, width: :fixed(number_width))
    if plan.has_results() {
      ui.label("Result", style: style, width: :fixed(result_width))
    }

    for column in columns {
      ui.label(" {plan.settings[column.setting].name}", style: style, width: :fixed(column.width))
    }

    ui.label(" Pairs only it covers", style: style, width: :fill)
  })
}

fn result_cell(given: Result?) {
  style = if given is some(:failed) { problem_style } else { Style { color: :green } }
  ui.label(given?.name else "", style: style, width: :fixed(result_width))
}

fn cell(plan: Plan, at: Size, column: Column, has_cursor: Bool) {
  var text = "·", style = Style { bold: has_cursor }
  if plan.rows.get(at) is some(row) and plan.cell_name(row, column.setting) is some(name) {
    text = tui.truncate(name, column.width - mark_width)
    if row[column.setting] is :filled(_) { (text, style.color) = ("~{text}", :cyan) }
  }

  shown = if has_cursor { "[{text}]" } else { " {text}" }
  ui.label(shown, style: style, width: :fixed(column.width))
}

fn status(plan: Plan, row: RowReport, width: Size) {
  (text, style) = match row.status {
    :no_coverage(:forbidden(pair)) => ("forbidden: {short_name(plan, pair)}", problem_style)
    :no_coverage(:dead_end) => ("can't be completed", problem_style)
    :no_coverage(:not_checked) => ("not checked", problem_style)
    :no_pairs => ("no pairs yet", ui.theme().muted)
    :redundant => ("redundant", Style { color: :yellow })
    :record | :holds_suspect => ("none of its own", ui.theme().muted)
    :needed => (own_pairs(plan, row, width), Style {})
  }

  ui.label(" {text}", style: style, width: :fill)
}

// A row can have thousands, so this stops once the line is too long to show.
fn own_pairs(plan: Plan, row: RowReport, width: Size) -> Text {
  var names = List<Text>(), used = 0
  for pair in row.own_pairs {
    if used > width { break }
    name = short_name(plan, pair)
    used += tui.display_width(name)
    names.push(name)
  }

  "{row.own_pairs.size}: {names.join(", ")}"
}

fn short_name(plan: Plan, pair: Pair) -> Text {
  "{plan.name_of(pair.first)}+{plan.name_of(pair.second)}"
}
