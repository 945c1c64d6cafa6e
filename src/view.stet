// What's around every screen, and the keys that work on all of them.
import extra/term_ui as ui
import ./app { App }
import ./values_screen

pub fn show(edit app: App) {
  // A notice lasts until the next key.
  ui.intercept_keys(_ => {
    app.notice = :quiet
    false
  })

  values_screen.show(edit app.values, edit app.document, edit app.notice)
  shared_keys(edit app)
  app.notice.show()
  ui.key_help()
}

fn shared_keys(edit app: App) {
  if ui.is_pressed(:char('u'), help: "undo") {
    app.notice = if app.document.undo() { :done("Undone.") } else { :refused("Nothing to undo.") }
  }

  if ui.is_pressed(:char('U'), help: "redo") {
    app.notice = if app.document.redo() { :done("Redone.") } else { :refused("Nothing to redo.") }
  }

  if ui.is_pressed(:char('q'), help: "quit") { ui.quit() }
}
