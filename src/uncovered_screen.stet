// The screen that lists the pairs that no test covers yet.
import extra/term_ui as ui
import extra/tui { Run }
import ./document { Document }
import ./navigation { NextScreen }
import ./notice { Notice, problem_style }

pub type State { selected: Size = 0 }

pub fn State.new() -> State { State {} }

pub fn show(edit state: State, edit document: Document, edit notice: Notice) -> NextScreen {
  report = document.report
  count = report.uncovered.size
  var title = count.with_noun("uncovered pair", "uncovered pairs")
  if not report.impossible.is_empty() { title.add(", {report.impossible.size} impossible") }

  ui.panel(title, height: :fill, () => {
    if count == 0 { ui.text("No pair is left to cover.") }
    state.selected = ui.list("uncovered", count, state.selected, at => {
      pair = report.uncovered.key_at(at)
      mark = if report.impossible.has(pair) { "  impossible" } else { "" }
      ui.styled_text([
        Run { text: document.plan.describe(pair) },
        Run { text: mark, style: problem_style },
      ])
    })

    if not report.is_fully_searched {
      ui.text(
        "There was no time to check them all, so more may be impossible.",
        style: ui.theme().muted,
      )
    }
  })

  if count == 0 or not ui.is_pressed(:enter, help: "start a row with it") { return :same }
  pair = report.uncovered.key_at(state.selected)
  if report.impossible.has(pair) {
    notice = :refused("Every whole test with those two values has a forbidden pair.")
    return :same
  }

  document.change((edit plan) => plan.add_row_with(pair))
  :tests(document.plan.rows.size - 1)
}
