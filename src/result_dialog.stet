// Shows one test in full, and records how it went.
import extra/term_ui as ui
import extra/tui { Run, Style }
import ./document { Document }
import ./notice { Notice }
import ./plan { NotWhole, Result }

// Returns false when it's closed.
pub fn show(edit document: Document, at: Size, edit notice: Notice) -> Bool {
  title = "Row {at + 1}, {document.plan.results[at]?.name else "not run"}"
  var is_open = true
  ui.dialog("result", title, width: :percent(90), height: :percent(80), () => {
    plan = document.plan
    ui.scroll_list("cells", plan.settings.size, setting => ui.styled_text([
      Run { text: "{plan.settings[setting].name}: " },
      Run { text: plan.cell_name(plan.rows[at], setting) else "·", style: Style { bold: true } },
    ]))

    if ui.is_pressed(:char('y'), help: "passed") {
      (notice, is_open) = (mark(edit document, at, :passed), false)
    }

    if ui.is_pressed(:char('n'), help: "failed") {
      (notice, is_open) = (mark(edit document, at, :failed), false)
    }

    if ui.is_pressed(:char('x'), help: "clear") {
      document.change((edit next) => next.clear_result(at))
      (notice, is_open) = (:done("Row {at + 1} has no result now."), false)
    }

    if ui.is_pressed(:escape, help: "close") { is_open = false }
    ui.key_help()
  })

  is_open
}

fn mark(edit document: Document, at: Size, given: Result) -> Notice {
  document.change((edit plan) => plan.mark(at, given)) catch NotWhole(why) {
    reason = match why {
      :forbidden(pair) => "{document.plan.describe(pair)} is forbidden"
      :partial => "it has a blank"
    }

    return :refused("Not marked: row {at + 1} isn't a whole test, since {reason}.")
  }

  :done("Marked row {at + 1} as {given.name}.")
}
