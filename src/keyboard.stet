// term_ui reads Esc and a key that come together as Alt with that key, except that it reads Alt-Esc
// as two presses of Esc, which would close a box.
import screen_io { ScreenIo }

// Alt-Esc as kitty's keyboard protocol spells it, which term_ui reads as one key: Esc and "[", the
// key's code (27 is Esc), its modifiers (1, plus 2 for Alt), and "u" to end it.
const alt_escape = "\x1b[27;3u"

// Wraps the terminal, and respells Alt-Esc in a way that term_ui knows.
pub data WithAltEscape {}

pub WithAltEscape is ScreenIo {
  forward size, palette, is_full_screen, hold, release, draw, write, wait_for_resize, suspend

  fn read(self, max_bytes: Size) -> ScreenIo.read {
    match ScreenIo.read(max_bytes) {
      :bytes(bytes) => :bytes(respell(bytes))
      :closed => :closed
      :timed_out => :timed_out
      :canceled => :canceled
      :malformed => :malformed
    }
  }
}

// Some terminals begin Alt with an arrow by two Escs as well, so nothing may follow them.
fn respell(take bytes: List<u8>) -> List<u8> {
  earlier = bytes.strip_suffix("\x1b\x1b") else return bytes
  concat([earlier, alt_escape])
}
