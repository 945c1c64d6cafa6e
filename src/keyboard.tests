// Keys that are pressed with Alt. These need the real main, since it's what reads the bytes.
import server/scenarios { read_file, start_command, write_file }
import ./driver { down, escape, home, up }
import ./helpers { tested_client }
import ./machine { press, saved_plan, settle, start_with, table_path }
import ./main { run_scene }
import ./plan_file

const alt_backspace = "\x1b\x7f"
const alt_d = "\x1bd"

// All the ways in which terminals send a key with Alt.
fn alt_keys() -> List<Text> {
  characters = List.filled_by(128, code => "{Char(u8(code))}") + ["é", "త"]
  sequences: List<Text> = ["A", "B", "C", "D", "F", "H", "2~", "3~", "5~", "6~"]
  characters.map(character => escape + character)
    + sequences.map(end => "{escape}{escape}[{end}")
    + sequences.map(end => {
      if end.size == 1 { "{escape}[1;3{end}" } else { "{escape}[{end[..1]};3~" }
    })
}

// Presses each key with Alt in the place that `keys` lead to, and checks the screens before and
// after it. Each time, a plain Esc has to lead back out.
fn try_alt_keys(keys: Str, check: fn(Str, Str)) {
  write_file(table_path, plan_file.encode(helpers.retiring_client("_n")))
  for key in alt_keys() {
    app = start_command("acme", has_terminal: true)
    before = settle(app, keys)
    expect before.contains("pairs covered")
    check(before, settle(app, key))
    expect not settle(app, escape).contains("close")
    expect settle(app, "u").contains("Nothing to undo.")
    app.type_text("q")
    expect app.wait_for_exit(1s) == 0 and read_file("acme/export.csv") is none
  }
}

fn title_of_box(shown: Str) -> Text {
  line = shown.lines().first_where(line => line.starts_with("│") and line.contains("╭"))
    else panic("no box is open")
  line.split_text("╭").list()[1].cut_text("─").0
}

test "Alt-Backspace leaves the box for a new value open" with scenarios {
  run_scene(() => {
    app = start_with(tested_client())
    expect settle(app, "1aRemdi{alt_backspace}").contains("New value of Device")
    press(app, "\x7f".repeat(5) + "Redmi\r\r", " 8 of 20 pairs covered")
    app.type_text("q")
    expect app.wait_for_exit(1s) == 0 and read_file("acme/export.csv") is none
    expect saved_plan().settings[0].values == ["Pixel 7", "Pixel 8", "iPhone", "Redmi"]
    expect saved_plan().rows == tested_client().rows
  })
}

test "Alt-Backspace and Alt-D change no row and close nothing, but Esc closes" with scenarios {
  run_scene(() => {
    app = start_with(tested_client())
    on_row_3 = settle(app, "{down}{down}")
    expect on_row_3.contains("[iPhone]") and on_row_3.contains(" 8 of 16 pairs covered")
    expect settle(app, "\rpix{alt_backspace}").contains("Device for row 3")
    expect settle(app, escape) == on_row_3
    expect settle(app, alt_d) == on_row_3

    expect settle(app, "1r{alt_d}").contains("Rename Device")
    expect not settle(app, escape).contains("Rename Device")
    expect settle(app, "3{up}{up}r{alt_d}").contains("Row 1, passed")
    expect not settle(app, escape).contains("Row 1, passed")

    press(app, "u", "Nothing to undo.")
    expect saved_plan() == tested_client()
  })
}

test "a key with Alt leaves a box that's typed in open, and the table alone" with scenarios {
  set_time_limit(120s)
  keys = each("1sx", "1ax", "1rx", "1{home}{down}mi", "2ai", "2a\ri", "3\ri")
  run_scene(() => try_alt_keys(keys, (before, after) => {
    expect title_of_box(after) == title_of_box(before)
  }))
}

test "anywhere else, a key with Alt does nothing" with scenarios {
  set_time_limit(120s)
  keys = each("1{home}{down}", "2", "3", "3{home}{down}r", "3p", "4{home}{down}", "5")
  run_scene(() => try_alt_keys(keys, (before, after) => { expect after == before }))
}
