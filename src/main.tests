// These tests run the real main on a simulated machine, where waiting takes no time.
import sim
import extra/tui
import server/scenarios {
  HostProcess, becomes_true, main_host, read_file, start_command, write_file,
}
import ./driver { down, escape, home, right, squeezed, up }
import ./helpers { tested_client }
import ./plan { Plan }

const table_path = "acme/table.json"
const leave_full_screen = "\x1b[?1049l"

fn screen(app: HostProcess) -> Text {
  var pane = tui.Pane.new(80, 24, 0)
  _ = pane.push(app.terminal_output().bytes)
  pane.frame(0).text()
}

// Types the keys, and waits for the screen to show the text.
fn press(app: HostProcess, keys: Str, expected: Str) {
  app.type_text(keys)
  expect becomes_true(2s, () => screen(app).contains(expected))
}

fn start() -> HostProcess {
  app = start_command("acme", has_terminal: true)
  press(app, "", "quit")
  app
}

fn saved_settings() -> List<Text> {
  plan_file.decode(read_file(table_path) else return []).settings.map(setting => setting.name)
}

test "however it's stopped, the table is saved and the screen put back" with scenarios {
  ending = each("q", "Ctrl-C", "SIGTERM", "SIGHUP")
  scenarios.run(main, autostart: false, () => {
    app = start()
    press(app, "sDevice\r\r", "rename")
    match ending {
      "q" => app.type_text("q")
      "Ctrl-C" => app.type_text("\x03")
      "SIGTERM" => app.signal(:term)
      else => app.signal(:hup)
    }

    code = app.wait_for_exit(6s)
    if ending == "q" { expect code == 0 }
    if ending == "Ctrl-C" { expect code == 130 }
    expect app.terminal_output().contains(leave_full_screen)
    expect saved_settings() == ["Device"]
  })
}

test "a change is saved within a moment, and is there after a kill" with scenarios {
  scenarios.run(main, autostart: false, () => {
    first = start()
    first.type_text("sDevice\rPixel\r")
    expect becomes_true(500ms, () => saved_settings() == ["Device"])
    first.signal(:kill)
    _ = first.wait_for_exit(1s)
    press(start(), "1", "Pixel")
  })
}

test "whatever fails during a save, the old table or the new one is there afterward"
    with scenarios {
  scenarios.run(main, autostart: false, () => {
    first = start()
    first.type_text("sDevice\r\rq")
    expect first.wait_for_exit(1s) == 0

    var code: Int? = none
    simulate(() => {
      app = start_command("acme", has_terminal: true)
      app.type_text("1sPayment\r\rq")
      code = app.wait_for_exit(1m)
    })

    scenarios.power_loss()
    settings = saved_settings()
    expect settings == ["Device", "Payment"] or (code != 0 and settings == ["Device"])
  })
}

test "an undo is saved like any other change" with scenarios {
  scenarios.run(main, autostart: false, () => {
    app = start()
    app.type_text("sDevice\r\rsPayment\r\r")
    expect becomes_true(500ms, () => saved_settings() == ["Device", "Payment"])
    app.type_text("u")
    expect becomes_true(500ms, () => saved_settings() == ["Device"])
    app.type_text("U")
    expect becomes_true(500ms, () => saved_settings() == ["Device", "Payment"])
  })
}

test "a second copy can't open the same table" with scenarios {
  scenarios.run(main, autostart: false, () => {
    first = start()
    second = start_command("acme", has_terminal: true)
    second.type_text("sOther\r\rq")
    first.type_text("sDevice\r\r")
    expect second.wait_for_exit(1s) == 1
    first.type_text("q")
    expect first.wait_for_exit(1s) == 0 and saved_settings() == ["Device"]
  })
}

test "a file that isn't a table is left alone" with scenarios {
  scenarios.run(main, autostart: false, () => {
    write_file(table_path, "shopping list")
    app = start_command("acme", has_terminal: true)
    app.type_text("sDevice\r\rq")
    expect app.wait_for_exit(1s) == 1 and read_file(table_path) == "shopping list"
  })
}

test "a full disk is reported, and the change is saved once there's room" with scenarios {
  scenarios.run(main, autostart: false, () => {
    app = start()
    main_host().edit_disk(disk => disk.free_bytes = 0)
    press(app, "sDevice\r\r", "Not saved")
    main_host().edit_disk(disk => disk.free_bytes = 1 << 20)
    expect becomes_true(1s, () => not screen(app).contains("Not saved"))
    expect saved_settings() == ["Device"]
  })
}

test "a table that can't be saved is printed at the end" with scenarios {
  scenarios.run(main, autostart: false, () => {
    app = start()
    main_host().edit_disk(disk => disk.free_bytes = 0)
    app.type_text("sDevice\r\rq")
    expect app.wait_for_exit(1s) == 1
    expect app.terminal_output().contains(`"name": "Device"`)
  })
}

test "it says so if there's no terminal" with scenarios {
  scenarios.run(main, autostart: false, () => {
    result = scenarios.run_command("acme")
    expect result.exit_code == 1 and result.stderr.contains("can't use the terminal")
  })
}

test "e exports the table as it is now" with scenarios {
  scenarios.run(main, autostart: false, () => {
    app = start()
    press(
      app,
      "sDevice\rPixel\riPhone\r\rsPayment\rUPI\r\r3fe",
      "1 test and 1 uncovered pair to acme/export.csv",
    )
    exported = read_file("acme/export.csv") else panic("nothing was exported")
    expect exported.contains("\r\n1,Pixel,UPI,1,,\r\n")
    expect exported.ends_with("\r\n1,Device,iPhone,Payment,UPI,\r\n")
  })
}

test "an export that fails is reported, and keeps the last one" with scenarios {
  scenarios.run(main, autostart: false, () => {
    write_file("acme/export.csv", "last week's")
    app = start()
    main_host().edit_disk(disk => disk.free_bytes = 0)
    press(app, "e", "Not exported")
    expect read_file("acme/export.csv") == "last week's"
  })
}

test "results are there at the next start, and once cleared they leave the export" with scenarios {
  scenarios.run(main, autostart: false, () => {
    write_file(table_path, plan_file.encode(helpers.covered_client()))
    first = start()
    first.type_text("ry{down}rnq")
    expect first.wait_for_exit(1s) == 0

    app = start()
    press(app, "5", "Tests: 1 passed, 1 failed, 2 not run")
    press(app, "", "Pairs: 3 of 12 passed, 3 suspect")
    press(app, "3rx{down}rxe", "Exported")
    exported = read_file("acme/export.csv") else panic("nothing was exported")
    expect exported.count(",3,,\r\n") == 4 and not exported.contains("Pair not passed")
  })
}

test "a replacement is there at the next start" with scenarios {
  scenarios.run(main, autostart: false, () => {
    write_file(table_path, plan_file.encode(helpers.retiring_client()))
    first = start()
    press(first, "1{down}", "m replace")
    expect screen(first).contains("e export")
    press(first, "m\r", "Replaced Pixel 7 with Pixel 8 in 2 rows.")
    press(first, "3", "~Pixel 8")
    table = screen(first)
    first.type_text("q")
    expect first.wait_for_exit(1s) == 0

    app = start()
    expect screen(app) == table and table.contains("10 of 11 pairs covered")
  })
}

test "a file with an unknown result is refused with the reason, and left alone" with scenarios {
  scenarios.run(main, autostart: false, () => {
    saved = plan_file.encode(helpers.covered_client("yn")).replace("failed", "maybe")
    write_file(table_path, saved)
    result = scenarios.run_command("acme")
    expect result.exit_code == 1 and result.stderr.contains(`row 2's result is "maybe"`)
    expect read_file(table_path) == saved
  })
}

fn start_with(plan: Plan) -> HostProcess {
  write_file(table_path, plan_file.encode(plan))
  start()
}

fn saved_plan() -> Plan {
  plan_file.decode(read_file(table_path) else panic("there's no table"))
}

// Types the keys, and returns the screen once they can't be part of a longer key.
fn settle(app: HostProcess, keys: Str) -> ignorable Text {
  app.type_text(keys)
  _ = tasks.sleep(100ms)
  screen(app)
}

const alt_backspace = "\x1b\x7f"
const alt_d = "\x1bd"

test "Alt-Backspace leaves the box for a new value open" with scenarios {
  scenarios.run(main, autostart: false, () => {
    app = start_with(tested_client())
    expect settle(app, "1aRemdi{alt_backspace}").contains("New value of Device")
    press(app, "\x7f".repeat(5) + "Redmi\r\r", " 8 of 20 pairs covered")
    app.type_text("q")
    expect app.wait_for_exit(1s) == 0 and read_file("acme/export.csv") is none
    expect saved_plan().settings[0].values == ["Pixel 7", "Pixel 8", "iPhone", "Redmi"]
    expect saved_plan().rows == tested_client().rows
  })
}

test "Alt-Backspace and Alt-D change no row and close nothing, but Esc closes" with scenarios {
  scenarios.run(main, autostart: false, () => {
    app = start_with(tested_client())
    on_row_3 = settle(app, "{down}{down}")
    expect on_row_3.contains("[iPhone]") and on_row_3.contains(" 8 of 16 pairs covered")
    expect settle(app, "\rpix{alt_backspace}").contains("Device for row 3")
    expect settle(app, escape) == on_row_3
    expect settle(app, alt_d) == on_row_3

    expect settle(app, "1r{alt_d}").contains("Rename Device")
    expect not settle(app, escape).contains("Rename Device")
    expect settle(app, "3{up}{up}r{alt_d}").contains("Row 1, passed")
    expect not settle(app, escape).contains("Row 1, passed")

    press(app, "u", "Nothing to undo.")
    expect saved_plan() == tested_client()
  })
}

// All the ways in which terminals send a key with Alt.
fn alt_keys() -> List<Text> {
  characters = List.filled_by(128, code => "{Char(u8(code))}") + ["é", "త"]
  sequences: List<Text> = ["A", "B", "C", "D", "F", "H", "2~", "3~", "5~", "6~"]
  characters.map(character => escape + character)
    + sequences.map(end => "{escape}{escape}[{end}")
    + sequences.map(end => {
      if end.size == 1 { "{escape}[1;3{end}" } else { "{escape}[{end[..1]};3~" }
    })
}

// Presses each key with Alt in the place that `keys` lead to, and checks the screens before and
// after it. Each time, a plain Esc has to lead back out.
fn try_alt_keys(keys: Str, check: fn(Str, Str)) {
  write_file(table_path, plan_file.encode(helpers.retiring_client("_n")))
  for key in alt_keys() {
    app = start_command("acme", has_terminal: true)
    before = settle(app, keys)
    expect before.contains("pairs covered")
    check(before, settle(app, key))
    expect not settle(app, escape).contains("close")
    expect settle(app, "u").contains("Nothing to undo.")
    app.type_text("q")
    expect app.wait_for_exit(1s) == 0 and read_file("acme/export.csv") is none
  }
}

test "a key with Alt leaves a box that's typed in open, and the table alone" with scenarios {
  set_time_limit(120s)
  keys = each("1sx", "1ax", "1rx", "1{home}{down}mi", "2ai", "2a\ri", "3\ri")
  scenarios.run(main, autostart: false, () => try_alt_keys(keys, (before, after) => {
    expect title_of_box(after) == title_of_box(before)
  }))
}

fn title_of_box(shown: Str) -> Text {
  line = shown.lines().first_where(line => line.starts_with("│") and line.contains("╭"))
    else panic("no box is open")
  line.split_text("╭").list()[1].cut_text("─").0
}

test "anywhere else, a key with Alt does nothing" with scenarios {
  set_time_limit(120s)
  keys = each("1{home}{down}", "2", "3", "3{home}{down}r", "3p", "4{home}{down}", "5")
  scenarios.run(main, autostart: false, () => try_alt_keys(keys, (before, after) => {
    expect after == before
  }))
}

// Space on row 3's language makes it Telugu.
const edit_row_3 = "{down}{down}{right} "

fn with_telugu_in_row_3() -> Plan {
  var edited = tested_client()
  edited.set_cell(2, 1, :typed(0))
  edited
}

fn with_row_3_failed() -> Text { plan_file.encode(tested_client("ynn")) }

fn printed_table(app: HostProcess) -> Plan {
  printed = app.terminal_output().cut_text(leave_full_screen).1 else panic("it's still on screen")
  plan_file.decode(printed.cut_last('}').0 + "}")
}

test "a table.json that was changed outside is left alone, and my table is printed" with scenarios {
  outside = each(with_row_3_failed(), "shopping list", "")
  scenarios.run(main, autostart: false, () => {
    app = start_with(tested_client())
    write_file(table_path, outside)
    press(app, edit_row_3, "Not saved")
    expect squeezed(screen(app)).contains(
      "Not saved: table.json was changed outside the program. Moving it away lets your table be saved."
    )

    app.type_text("q")
    expect app.wait_for_exit(1s) == 1 and read_file(table_path) == outside
    expect printed_table(app) == with_telugu_in_row_3()
  })
}

fn remove_table() {
  main_host().edit_disk(disk => { _ = disk.files.swap_remove(table_path) })
}

test "once the changed file is moved away, my table is saved" with scenarios {
  scenarios.run(main, autostart: false, () => {
    app = start_with(tested_client())
    write_file(table_path, with_row_3_failed())
    press(app, edit_row_3, "Not saved")
    remove_table()
    expect becomes_true(1s, () => not screen(app).contains("Not saved"))
    expect saved_plan() == with_telugu_in_row_3()
    app.type_text("q")
    expect app.wait_for_exit(1s) == 0
  })
}

test "a table.json that was deleted is written again at exit" with scenarios {
  scenarios.run(main, autostart: false, () => {
    app = start_with(tested_client())
    remove_table()
    app.type_text("q")
    expect app.wait_for_exit(1s) == 0 and saved_plan() == tested_client()
  })
}

test "a change from outside is no error if I've edited nothing" with scenarios {
  scenarios.run(main, autostart: false, () => {
    app = start_with(tested_client())
    write_file(table_path, with_row_3_failed())
    app.type_text("q")
    expect app.wait_for_exit(1s) == 0 and read_file(table_path) == with_row_3_failed()
  })
}

test "an exact copy of table.json is no change" with scenarios {
  scenarios.run(main, autostart: false, () => {
    app = start_with(tested_client())
    remove_table()
    write_file(table_path, plan_file.encode(tested_client()))
    app.type_text(edit_row_3)
    expect becomes_true(500ms, () => saved_plan() == with_telugu_in_row_3())
    expect not app.terminal_output().contains("saved")
  })
}

// What the tester, or another program, may do while the table is open.
type Step = edit_cell | change_file | restore_backup | copy_file | delete_file

test "whatever happens to table.json, nobody's work is lost without a word" (steps: List<Step>)
    with scenarios {
  scenarios.run(main, autostart: false, () => {
    // The program wouldn't write this blank line.
    var own = plan_file.encode(tested_client()) + "\n"
    var file: Text? = own
    var backup = copy own, mine = tested_client(), has_edited = false, is_unsaved = false
    write_file(table_path, own)
    app = start()
    settle(app, "{down}{down}")
    for number, step in steps.first_items(10) {
      match step {
        :edit_cell => {
          app.type_text(" ")
          device = mine.rows[2][0].index() else panic("it's never blank")
          mine.set_cell(2, 0, :typed((device + 1) % 3))
          (has_edited, is_unsaved) = (true, true)
        }
        :change_file => file = own.replace("Card", number.zero_pad(4))
        :restore_backup => file = backup
        :copy_file => backup = own
        :delete_file => file = none
      }

      if step is not :edit_cell {
        remove_table()
        if file is some(contents) { write_file(table_path, contents) }
      }

      if is_unsaved and (file is none or file == own) {
        own = plan_file.encode(mine)
        (file, is_unsaved) = (own, false)
      }

      _ = tasks.sleep(400ms)
      expect read_file(table_path) == file and screen(app).contains("Not saved") == is_unsaved
    }

    app.type_text("q")
    is_refused = has_edited and file is some(contents) and contents != own
    expect app.wait_for_exit(1s) == if is_refused { 1 } else { 0 }
    expect read_file(table_path) == (file else plan_file.encode(mine))
    if is_refused { expect printed_table(app) == mine }
  })
}

test "a change from outside during a save is lost only in the instant before its rename"
    with scenarios {
  scenarios.run(main, autostart: false, () => {
    var lost_at = List<Int>(), operation = 1
    loop {
      app = start_with(tested_client())
      (code, outside) = sim.pause_at_file_operation(
        operation,
        1m,
        () => {
          app.type_text("{edit_row_3}q")
          app.wait_for_exit(1s)
        },
        _ => write_file(table_path, with_row_3_failed()),
      )

      expect code is some(0 | 1)
      if outside is none { break }
      if read_file(table_path) != with_row_3_failed() { lost_at.push(operation) }
      operation += 1
    }

    // No system can compare and rename in one step. These are the calls from the library's last
    // read of the file, which follows the slow sync, to its rename.
    expect lost_at.size == 5 and lost_at[4] == lost_at[0] + 4
  })
}

test "a save that failed after its rename isn't taken for a change from outside" with scenarios {
  scenarios.run(main, autostart: false, () => {
    app = start_with(tested_client())
    main_host().edit_disk(disk => disk.syncs_before_failure = 1)
    press(app, edit_row_3, "Not saved")
    expect saved_plan() == with_telugu_in_row_3()
    settle(app, "u")
    main_host().edit_disk(disk => disk.syncs_before_failure = none)
    expect becomes_true(1s, () => not screen(app).contains("Not saved"))
    expect saved_plan() == tested_client()
  })
}

test "no table.json is made if there was none, and I've edited nothing" with scenarios {
  scenarios.run(main, autostart: false, () => {
    app = start()
    app.type_text("q")
    expect app.wait_for_exit(1s) == 0 and read_file(table_path) is none
  })
}

test "a table.json that appears after the start is left alone" with scenarios {
  scenarios.run(main, autostart: false, () => {
    app = start()
    write_file(table_path, with_row_3_failed())
    press(app, "sDevice\r\r", "changed outside")
    app.type_text("q")
    expect app.wait_for_exit(1s) == 1 and read_file(table_path) == with_row_3_failed()
  })
}

test "a key or a signal at any point of a save loses no change" with scenarios {
  is_signaled = each(false, true)
  scenarios.run(main, autostart: false, () => {
    var operation = 1
    loop {
      app = start_with(tested_client())
      (_, paused) = sim.pause_at_file_operation(
        operation,
        1m,
        () => settle(app, edit_row_3),
        _ => if is_signaled { app.signal(:term) } else { app.type_text("1sNetwork\r\r") },
      )

      if paused is none { break }
      _ = tasks.sleep(300ms)
      var expected = with_telugu_in_row_3()
      if not is_signaled { expected.add_setting("Network") }
      expect saved_plan() == expected and not app.terminal_output().contains("outside")
      app.signal(:kill)
      _ = app.wait_for_exit(1s)
      operation += 1
    }

    expect operation > 10
  })
}
