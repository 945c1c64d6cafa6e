// Shows one test in full, and records how it went.
import extra/term_ui as ui
import extra/tui { Run, Style }
import ./document { Document }
import ./navigation { DialogState }
import ./notice { Notice }
import ./plan { NotWhole, Result }

pub fn show(edit document: Document, at: Size, edit notice: Notice) -> DialogState {
  title = "Row {at + 1}, {document.plan.results[at]?.name else "not run"}"
  var state = DialogState.open
  ui.dialog("result", title, width: :percent(90), height: :percent(80), () => {
    plan = document.plan
    ui.scroll_list("cells", plan.settings.size, setting => ui.styled_text([
      Run { text: "{plan.settings[setting].name}: " },
      Run { text: plan.cell_name(plan.rows[at], setting) else "·", style: Style { bold: true } },
    ]))

    if ui.is_pressed(:char('y'), help: "passed") {
      (notice, state) = (mark(edit document, at, :passed), :closed)
    }

    if ui.is_pressed(:char('n'), help: "failed") {
      (notice, state) = (mark(edit document, at, :failed), :closed)
    }

    if ui.is_pressed(:char('x'), help: "clear") {
      document.change((edit next) => next.clear_result(at))
      (notice, state) = (:done("Row {at + 1} has no result now."), :closed)
    }

    if ui.is_pressed(:escape, help: "close") { state = :closed }
    ui.key_help()
  })

  state
}

fn mark(edit document: Document, at: Size, given: Result) -> Notice {
  document.change((edit plan) => plan.mark(at, given)) catch NotWhole(why) {
    reason = match why {
      :forbidden(pair) => "{document.plan.describe(pair)} is forbidden"
      :partial => "it has a blank"
    }

    return :refused("Not marked: row {at + 1} isn't a whole test, since {reason}.")
  }

  :done("Marked row {at + 1} as {given.name}.")
}
