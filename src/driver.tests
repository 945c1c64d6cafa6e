// Runs the whole interface with no terminal.
import extra/term_ui as ui
import extra/tui
import ./app { App }
import ./plan { Plan }
import ./view

pub const up = "\x1b[A"
pub const down = "\x1b[B"
pub const right = "\x1b[C"
pub const left = "\x1b[D"
pub const home = "\x1b[H"
pub const escape = "\x1b"

pub data Driver { app: App, session: ui.Session }

pub fn Driver.new(take plan: Plan, size: (Int, Int) = (80, 24)) -> Driver {
  Driver { app: App.new(plan), session: ui.Session.new(size) }
}

// Returns the text on the screen after these keys.
pub fn Driver.press(edit self, keys: Str) -> ignorable Text {
  @session.send_keys(keys)
  @frame().text()
}

pub fn Driver.frame(edit self) -> tui.Frame {
  @session.render((edit provider) => with ui.View = edit provider { view.show(edit @app) })
}

pub fn Driver.plan(self) -> Plan { @app.document.plan.value }
