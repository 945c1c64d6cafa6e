// The screen that says how the tests went, and which pairs may have caused a failure.
import extra/term_ui as ui
import extra/tui { Run }
import ./document { Document }
import ./findings { Failure }
import ./navigation { NextScreen }
import ./notice { Notice, problem_style }
import ./pairs { Pair }
import ./plan { Result, Retest }
import ./report { Report }

// How many lines the other failures may take from the suspect pairs.
const max_other_lines = 4

pub type State { selected: Size = 0 }

pub fn State.new() -> State { State {} }

pub fn show(edit state: State, edit document: Document, edit notice: Notice) -> NextScreen {
  ui.text(" Tests: {count_tests(document.plan.results)}")
  ui.text(" Pairs: {count_pairs(document.report)}")
  show_suspects(edit state, document)
  show_other_failures(document)

  report = document.report
  if report.findings.suspects.is_empty() or not ui.is_pressed(:enter, help: "retest it") {
    return :same
  }

  notice = retest(edit document, report.findings.suspects.key_at(state.selected))
  :tests(document.plan.rows.size - 1)
}

fn retest(edit document: Document, pair: Pair) -> Notice {
  before = document.report
  var outcome = Retest.filled
  document.change((edit plan) => outcome = plan.add_retest(pair, before.findings.suspects))

  added = "Added row {document.plan.rows.size}"
  match outcome {
    :filled => :done("{added}, which has no other suspect pair.")
    :no_such_test =>
      :refused("{added}, unfilled: every test with that pair has another suspect pair.")
    :gave_up => :refused("{added}, unfilled: the search took too long, and gave up.")
  }
}

fn count_tests(results: [Result?]) -> Text {
  passed = results.count(given => given is some(:passed))
  failed = results.count(given => given is some(:failed))
  "{passed} passed, {failed} failed, {results.size - passed - failed} not run"
}

fn count_pairs(report: Report) -> Text {
  found = report.findings
  "{found.passed.size} of {report.pair_count()} passed, {found.suspects.size} suspect"
}

fn show_suspects(edit state: State, document: Document) {
  found = document.report.findings
  if found.suspects.is_empty() {
    height = if found.failures.is_empty() { ui.Length.fill } else { :fit }
    return ui.panel("Suspect pairs", height: height, () => ui.text("No pair is suspect."))
  }

  ui.panel("Suspect pairs, and the failed rows that have them", height: :fill, () => {
    state.selected = ui.list("suspects", found.suspects.size, state.selected, at => {
      pair = found.suspects.key_at(at)
      numbers = found.rows_that_blame(pair, document.plan.value).map(row => "{row + 1}")
      noun = if numbers.size == 1 { "row" } else { "rows" }
      ui.styled_text([
        Run { text: document.plan.describe(pair) },
        Run { text: "  {noun} {numbers.join(", ")}", style: problem_style },
      ])
    })
  })
}

// These have a panel of their own, so that thousands of suspect pairs can't bury them.
fn show_other_failures(document: Document) {
  found = document.report.findings
  others = found.failures.filter(failure => failure.clue is not :suspects)
  if others.is_empty() { return }

  is_shared = not found.suspects.is_empty()
  var title = others.size.with_noun("other failure", "other failures")
  if is_shared and others.size > max_other_lines { title.add(" (Tab, and then the arrows scroll)") }
  height = if is_shared { ui.Length.fixed(min(others.size, max_other_lines) + 2) } else { :fill }
  ui.panel(title, height: height, () => {
    ui.scroll_list("other failures", others.size, at => ui.text(describe(others[at])))
  })
}

fn describe(failure: Failure) -> Text {
  reason = if failure.clue is :no_coverage { "earns no coverage" } else { "holds no suspect pair" }
  "Row {failure.row + 1} failed and {reason}."
}
