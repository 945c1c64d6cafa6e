// Starting, stopping and exporting, with the real main on a simulated machine. Saving is tested in
// the same way in autosave.tests and folder.tests, and keys with Alt in keyboard.tests.
import server/scenarios { main_host, read_file, start_command, write_file }
import ./driver { down, lines_of }
import ./machine { leave_full_screen, press, saved_settings, screen, start, table_path }
import ./helpers

// Runs the scene on a machine that has the program, which the scene has to start.
pub fn run_scene(scene: fn()) { scenarios.run(main, autostart: false, scene) }

test "the first table in README.md goes as it says" with scenarios {
  run_scene(() => {
    app = start()
    app.type_text("sDevice\rPixel\riPhone\r\rsLanguage\rTelugu\rHindi\r\r")
    press(app, "sPayment\rUPI\rCard\r\r", " 0 of 12 pairs covered")
    press(app, "2aiphone\rupi\r", " 0 of 11 pairs covered")
    press(app, "3 f", "Filled row 1, which covers 3 more pairs.")
    press(app, "{down}ffff", " 11 of 11 pairs covered")
    expect lines_of(screen(app))[2..8] == [
      "# Device Language Payment Pairs only it covers",
      "1 Pixel ~Telugu ~Card 1: Pixel+Card",
      "2 ~Pixel ~Hindi ~UPI 2: Pixel+Hindi, Hindi+UPI",
      "3 ~iPhone ~Telugu ~Card 1: iPhone+Telugu",
      "4 ~iPhone ~Hindi ~Card 2: iPhone+Hindi, Hindi+Card",
      "5 ~Pixel ~Telugu ~UPI 1: Telugu+UPI",
    ]
    press(app, "e", "Exported 5 tests and 0 uncovered pairs to acme/export.csv.")
    app.type_text("q")
    expect app.wait_for_exit(1s) == 0
  })
}

// ## Starting

test "it says so if there's no terminal" with scenarios {
  run_scene(() => {
    result = scenarios.run_command("acme")
    expect result.exit_code == 1 and result.stderr.contains("can't use the terminal")
  })
}

test "a second copy can't open the same table" with scenarios {
  run_scene(() => {
    first = start()
    second = start_command("acme", has_terminal: true)
    second.type_text("sOther\r\rq")
    first.type_text("sDevice\r\r")
    expect second.wait_for_exit(1s) == 1
    first.type_text("q")
    expect first.wait_for_exit(1s) == 0 and saved_settings() == ["Device"]
  })
}

test "a file that isn't a table is left alone" with scenarios {
  run_scene(() => {
    write_file(table_path, "shopping list")
    app = start_command("acme", has_terminal: true)
    app.type_text("sDevice\r\rq")
    expect app.wait_for_exit(1s) == 1 and read_file(table_path) == "shopping list"
  })
}

test "a file with an unknown result is refused with the reason, and left alone" with scenarios {
  run_scene(() => {
    saved = plan_file.encode(helpers.covered_client("yn")).replace("failed", "maybe")
    write_file(table_path, saved)
    result = scenarios.run_command("acme")
    expect result.exit_code == 1 and result.stderr.contains(`row 2's result is "maybe"`)
    expect read_file(table_path) == saved
  })
}

// ## Stopping, and starting again

test "however it's stopped, the table is saved and the screen put back" with scenarios {
  ending = each("q", "Ctrl-C", "SIGTERM", "SIGHUP")
  run_scene(() => {
    app = start()
    press(app, "sDevice\r\r", "rename")
    match ending {
      "q" => app.type_text("q")
      "Ctrl-C" => app.type_text("\x03")
      "SIGTERM" => app.signal(:term)
      else => app.signal(:hup)
    }

    code = app.wait_for_exit(6s)
    if ending == "q" { expect code == 0 }
    if ending == "Ctrl-C" { expect code == 130 }
    expect app.terminal_output().contains(leave_full_screen)
    expect saved_settings() == ["Device"]
  })
}

test "results are there at the next start, and once cleared they leave the export" with scenarios {
  run_scene(() => {
    write_file(table_path, plan_file.encode(helpers.covered_client()))
    first = start()
    first.type_text("ry{down}rnq")
    expect first.wait_for_exit(1s) == 0

    app = start()
    press(app, "5", "Tests: 1 passed, 1 failed, 2 not run")
    press(app, "", "Pairs: 3 of 12 passed, 3 suspect")
    press(app, "3rx{down}rxe", "Exported")
    exported = read_file("acme/export.csv") else panic("nothing was exported")
    expect exported.count(",3,,\r\n") == 4 and not exported.contains("Pair not passed")
  })
}

test "a replacement is there at the next start" with scenarios {
  run_scene(() => {
    write_file(table_path, plan_file.encode(helpers.retiring_client()))
    first = start()
    press(first, "1{down}", "m replace")
    expect screen(first).contains("e export")
    press(first, "m\r", "Replaced Pixel 7 with Pixel 8 in 2 rows.")
    press(first, "3", "~Pixel 8")
    table = screen(first)
    first.type_text("q")
    expect first.wait_for_exit(1s) == 0

    app = start()
    expect screen(app) == table and table.contains("10 of 11 pairs covered")
  })
}

// ## Exporting

test "e exports the table as it is now" with scenarios {
  run_scene(() => {
    app = start()
    press(
      app,
      "sDevice\rPixel\riPhone\r\rsPayment\rUPI\r\r3fe",
      "1 test and 1 uncovered pair to acme/export.csv",
    )
    exported = read_file("acme/export.csv") else panic("nothing was exported")
    expect exported.contains("\r\n1,Pixel,UPI,1,,\r\n")
    expect exported.ends_with("\r\n1,Device,iPhone,Payment,UPI,\r\n")
  })
}

test "an export that fails is reported, and keeps the last one" with scenarios {
  run_scene(() => {
    write_file("acme/export.csv", "last week's")
    app = start()
    main_host().edit_disk(disk => disk.free_bytes = 0)
    press(app, "e", "Not exported")
    expect read_file("acme/export.csv") == "last week's"
  })
}
