// Runs the whole interface with no terminal, and reads its screens.
import extra/term_ui as ui
import extra/tui
import ./app { App }
import ./plan { Plan }
import ./view

pub const up = "\x1b[A"
pub const down = "\x1b[B"
pub const right = "\x1b[C"
pub const left = "\x1b[D"
pub const home = "\x1b[H"
pub const escape = "\x1b"
pub const clear_box = "\x15"  // Ctrl-U

pub data Driver { app: App, session: ui.Session }

pub fn Driver.new(take plan: Plan, size: (Int, Int) = (80, 24)) -> Driver {
  Driver { app: App.new(plan), session: ui.Session.new(size) }
}

// Returns the text on the screen after these keys.
pub fn Driver.press(edit self, keys: Str) -> ignorable Text {
  @session.send_keys(keys)
  @frame().text()
}

pub fn Driver.frame(edit self) -> tui.Frame {
  @session.render((edit provider) => with ui.View = edit provider { view.show(edit @app) })
}

pub fn Driver.plan(self) -> Plan { @app.document.plan.value }

// The text on one line, without borders or extra spaces, so that a notice may wrap.
pub fn squeezed(shown: Str) -> Text { shown.replace("│", " ").words().list().join(" ") }

pub fn lines_of(screen: Str) -> List<Text> { screen.lines().map(line => squeezed(line)) }

// The text is looked for before the line is squeezed, so it may have a border, as "│1 " does.
pub fn line_with(screen: Str, text: Str) -> Text {
  squeezed(
    screen.lines().first_where(line => line.contains(text)) else panic("no {text} in {screen}")
  )
}
