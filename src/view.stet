// What's around every screen, and the keys that work on all of them.
import extra/term_ui as ui
import extra/tui { Style }
import ./app { App, Screen }
import ./forbidden_screen
import ./tests_screen
import ./uncovered_screen
import ./values_screen

pub fn show(edit app: App) {
  // A notice lasts until the next key.
  ui.intercept_keys(_ => {
    app.notice = :quiet
    false
  })

  header(edit app)
  match app.screen {
    :values => values_screen.show(edit app.values, edit app.document, edit app.notice)
    :forbidden => forbidden_screen.show(edit app.forbidden, edit app.document, edit app.notice)
    :tests => tests_screen.show(edit app.tests, edit app.document, edit app.notice)
    :uncovered => if uncovered_screen.show(edit app.uncovered, edit app.document, edit app.notice) {
      app.screen = :tests
      app.tests.select_row(app.document.plan.rows.size - 1)
    }
  }

  shared_keys(edit app)
  app.notice.show()
  ui.key_help()
}

fn header(edit app: App) {
  ui.row(() => {
    for screen in Screen.all {
      is_shown = screen == app.screen
      ui.label(" {screen.key} {screen.title} ", style: Style { reverse: is_shown, bold: is_shown })
      if ui.is_pressed(:char(screen.key)) { app.screen = screen }
    }

    report = app.document.report
    style = Style { bold: true, color: if report.uncovered.is_empty() { :green } else { :yellow } }
    ui.label("{report.summary()} ", style: style, align: :right, width: :fill)
  })
}

fn shared_keys(edit app: App) {
  if ui.is_pressed(:char('u'), help: "undo") {
    app.notice = if app.document.undo() { :done("Undone.") } else { :refused("Nothing to undo.") }
  }

  if ui.is_pressed(:char('U'), help: "redo") {
    app.notice = if app.document.redo() { :done("Redone.") } else { :refused("Nothing to redo.") }
  }

  if ui.is_pressed(:char('q'), help: "quit") { ui.quit() }
}
