// What's around every screen, and the keys that work on all of them.
import extra/term_ui as ui
import extra/tui { Style }
import ./app { App, Screen }
import ./forbidden_screen
import ./navigation { NextScreen }
import ./results_screen
import ./tests_screen
import ./uncovered_screen
import ./values_screen

pub fn show(edit app: App) {
  // A notice lasts until the next key.
  ui.intercept_keys(_ => {
    app.notice = :quiet
    false
  })

  header(edit app)
  if show_screen(edit app) is :tests(added_row) {
    app.screen = :tests
    app.tests.select_row(added_row)
  }

  shared_keys(edit app)
  app.notice.show()
  ui.key_help()
}

fn show_screen(edit app: App) -> NextScreen {
  match app.screen {
    :values => values_screen.show(edit app.values, edit app.document, edit app.notice)
    :forbidden => forbidden_screen.show(edit app.forbidden, edit app.document, edit app.notice)
    :tests => tests_screen.show(edit app.tests, edit app.document, edit app.notice)
    :uncovered =>
      return uncovered_screen.show(edit app.uncovered, edit app.document, edit app.notice)
    :results => return results_screen.show(edit app.results, edit app.document, edit app.notice)
  }

  :same
}

// The total gets a line of its own if it doesn't fit beside the screens' names.
fn header(edit app: App) {
  report = app.document.report
  total = "{report.summary()} "
  style = Style { bold: true, color: if report.is_finished() { :green } else { :yellow } }
  ui.with_size(height: :fit, (width, _) => {
    is_beside = Screen.all.sum(screen => tab_label(screen).size) + total.size <= width
    if not is_beside { ui.label(total, style: style, align: :right) }
    ui.row(() => {
      tabs(edit app)
      if is_beside { ui.label(total, style: style, align: :right, width: :fill) }
    })
  })
}

fn tab_label(screen: Screen) -> Text { " {screen.key} {screen.title} " }

fn tabs(edit app: App) {
  for screen in Screen.all {
    is_shown = screen == app.screen
    ui.label(tab_label(screen), style: Style { reverse: is_shown, bold: is_shown })
    if ui.is_pressed(:char(screen.key)) { app.screen = screen }
  }
}

fn shared_keys(edit app: App) {
  if ui.is_pressed(:char('u'), help: "undo") {
    app.notice = if app.document.undo() { :done("Undone.") } else { :refused("Nothing to undo.") }
  }

  if ui.is_pressed(:char('U'), help: "redo") {
    app.notice = if app.document.redo() { :done("Redone.") } else { :refused("Nothing to redo.") }
  }

  if ui.is_pressed(:char('q'), help: "quit") { ui.quit() }
}
