// Keeps a stalled terminal from blocking the thread that saves.
//
// `ScreenIo.write` puts its text in standard output's buffer, and then flushes that. But any thread
// that waits or reads a file flushes it first, so if the thread that saves comes in between, it's
// the one that waits for the terminal. `ScreenIo.draw` uses no buffer. So what term_ui writes is
// held until it next draws, or until that thread has ended.
import screen_io { ScreenIo }

pub type Held { text: Text = "" }

pub locked port HeldOutput = Held { add, put_back, take_all }

pub fn Held.new() -> Held { Held {} }

fn Held.add(edit self, text: Str) { @text = @text + text }
fn Held.put_back(edit self, text: Str) { @text = text + @text }

fn Held.take_all(edit self) -> Text {
  text = copy @text
  @text = ""
  text
}

// This blocks until the terminal has taken it, so the table has to be saved first.
pub fn write_out() { ScreenIo.write(HeldOutput.take_all()) }

// Wraps the terminal.
pub data HoldingWrites {}

pub HoldingWrites is ScreenIo {
  forward size, palette, is_full_screen, hold, release, read, wait_for_resize

  fn write(self, text: Str) { HeldOutput.add(text) }

  fn draw(self, text: Str) -> ScreenIo.draw {
    held = HeldOutput.take_all()
    outcome = ScreenIo.draw(held + text)
    if not outcome is :done { HeldOutput.put_back(held) }
    outcome
  }

  // `autosave.save_before_suspending` has seen to the save.
  fn suspend(self) -> ScreenIo.suspend {
    write_out()
    ScreenIo.suspend()
  }
}
