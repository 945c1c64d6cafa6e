// Spells out what the selected row adds, since the table has room for only a few pairs.
import extra/term_ui as ui
import ./document { Document }
import ./navigation { DialogState }
import ./notice { problem_style }
import ./plan { Plan }
import ./verdict { Reason }

const panel_lines = 3

fn title(document: Document, at: Size) -> Text {
  count = document.report.rows[at].own_pairs.size
  "Only row {at + 1} covers {count.with_noun("pair", "pairs")}"
}

fn describe(document: Document, at: Size, position: Size) -> Text {
  document.plan.describe(document.report.rows[at].own_pairs.key_at(position))
}

fn explain(reason: Reason, plan: Plan) -> Text {
  match reason {
    :forbidden(pair) => "{plan.describe(pair)} is forbidden."
    :dead_end => "every way to complete it has a forbidden pair."
    :not_checked => "the search for a way to complete it gave up. Type more of it, or press f."
  }
}

// `at` may be the line for a new row.
pub fn show_panel(document: Document, at: Size) {
  height = ui.Length.fixed(panel_lines + 2)
  row = document.report.rows.get(at) else return ui.panel("New row", height: height, () => {
    ui.text("Choose a value to start a row, or press f to have a whole one filled.")
  })

  if row.own_pairs.is_empty() {
    return ui.panel("Row {at + 1}", height: height, () => match row.status {
      :no_coverage(reason) => ui.text(
        "It earns no coverage, since {explain(reason, document.plan.value)}",
        style: problem_style,
      )
      :no_pairs => ui.text("It needs two values to cover a pair.")
      :record => ui.text("Other rows cover its pairs, but it's the record of a test.")
      :holds_suspect => ui.text("Other rows cover its pairs, but it holds a suspect pair.")
      :redundant | :needed => ui.text("Deleting it would leave the same pairs covered.")
    })
  }

  count = row.own_pairs.size
  shown = if count > panel_lines { panel_lines - 1 } else { count }
  ui.panel(title(document, at), height: height, () => {
    for position in 0..shown { ui.label(describe(document, at, position)) }
    if shown < count {
      ui.label("and {count - shown} more, which p lists", style: ui.theme().muted)
    }
  })
}

pub fn show_dialog(document: Document, at: Size) -> DialogState {
  var state = DialogState.open
  ui.dialog("own pairs", title(document, at), width: :percent(90), height: :percent(80), () => {
    count = document.report.rows[at].own_pairs.size
    ui.scroll_list("pairs", count, position => ui.text(describe(document, at, position)))
    if ui.is_pressed(:escape, help: "close") or ui.is_pressed(:char('p')) { state = :closed }
    ui.key_help()
  })

  state
}
