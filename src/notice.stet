// The line that says what the last key did.
import extra/term_ui as ui
import extra/tui { Style }

pub type Notice = quiet | done(Text) | refused(Text)

pub const problem_style = Style { color: :red, bold: true }

pub fn Notice.show(self) {
  match self {
    :quiet => ui.label("")
    :done(message) => ui.text(message, style: Style { color: :green })
    :refused(message) => ui.text(message, style: problem_style)
  }
}
