// When the table is saved, and what happens when a save fails or is interrupted.
import sim
import system
import server/scenarios { becomes_true, main_host, read_file, start_command }
import ./driver { clear_box, down }
import ./helpers { started_client, tested_client }
import ./machine {
  edit_row_3, press, saved_plan, saved_settings, screen, settle, start, start_with, table_path,
  with_telugu_in_row_3,
}
import ./main { run_scene }
import ./plan_file

test "a change is saved within a moment, and is there after a kill" with scenarios {
  run_scene(() => {
    first = start()
    first.type_text("sDevice\rPixel\r")
    expect becomes_true(500ms, () => saved_settings() == ["Device"])
    first.signal(:kill)
    _ = first.wait_for_exit(1s)
    press(start(), "1", "Pixel")
  })
}

test "an undo is saved like any other change" with scenarios {
  run_scene(() => {
    app = start()
    app.type_text("sDevice\r\rsPayment\r\r")
    expect becomes_true(500ms, () => saved_settings() == ["Device", "Payment"])
    app.type_text("u")
    expect becomes_true(500ms, () => saved_settings() == ["Device"])
    app.type_text("U")
    expect becomes_true(500ms, () => saved_settings() == ["Device", "Payment"])
  })
}

test "a new name is saved in the rows and the forbidden pairs" with scenarios {
  run_scene(() => {
    app = start_with(started_client())
    settle(app, "1{down.repeat(8)}r{clear_box}BHIM\r")
    press(app, "2", "Device=iPhone + Payment=BHIM")
    renamed = plan_file.encode(started_client()).replace("UPI", "BHIM")
    expect becomes_true(500ms, () => read_file(table_path) == renamed)
    press(app, "d", "Device=iPhone + Payment=BHIM is allowed again.")
    expect screen(app).contains(" 8 of 16 pairs covered")
  })
}

test "no table.json is made if there was none, and I've edited nothing" with scenarios {
  run_scene(() => {
    app = start()
    app.type_text("q")
    expect app.wait_for_exit(1s) == 0 and read_file(table_path) is none
  })
}

test "a full disk is reported, and the change is saved once there's room" with scenarios {
  run_scene(() => {
    app = start()
    main_host().edit_disk(disk => disk.free_bytes = 0)
    press(app, "sDevice\r\r", "Not saved")
    main_host().edit_disk(disk => disk.free_bytes = 1 << 20)
    expect becomes_true(1s, () => not screen(app).contains("Not saved"))
    expect saved_settings() == ["Device"]
  })
}

test "a table that can't be saved is printed at the end" with scenarios {
  run_scene(() => {
    app = start()
    main_host().edit_disk(disk => disk.free_bytes = 0)
    app.type_text("sDevice\r\rq")
    expect app.wait_for_exit(1s) == 1
    expect app.terminal_output().contains(`"name": "Device"`)
  })
}

test "whatever fails during a save, the old table or the new one is there afterward"
    with scenarios {
  run_scene(() => {
    first = start()
    first.type_text("sDevice\r\rq")
    expect first.wait_for_exit(1s) == 0

    var code: Int? = none
    simulate(() => {
      app = start_command("acme", has_terminal: true)
      app.type_text("1sPayment\r\rq")
      code = app.wait_for_exit(1m)
    })

    scenarios.power_loss()
    settings = saved_settings()
    expect settings == ["Device", "Payment"] or (code != 0 and settings == ["Device"])
  })
}

test "a key or a signal at any point of a save loses no change" with scenarios {
  is_signaled = each(false, true)
  run_scene(() => {
    var operation = 1
    loop {
      app = start_with(tested_client())
      (_, paused) = sim.pause_at_file_operation(
        operation,
        1m,
        () => settle(app, edit_row_3),
        _ => if is_signaled { app.signal(:term) } else { app.type_text("1sNetwork\r\r") },
      )

      if paused is none { break }
      _ = tasks.sleep(300ms)
      var expected = with_telugu_in_row_3()
      if not is_signaled { expected.add_setting("Network") }
      expect saved_plan() == expected and not app.terminal_output().contains("outside")
      app.signal(:kill)
      _ = app.wait_for_exit(1s)
      operation += 1
    }

    expect operation > 10
  })
}

test "a change after a panic has taken a key back doesn't pass for the one that was saved" {
  var document = Document.new(tested_client())
  with Autosave = Exchange.new(Saver.new(none), document) {
    var taken_back = copy document
    taken_back.change((edit plan) => plan.remove_row(0))
    hand_over(edit taken_back)
    var seen: List<Int> = [0, Autosave.latest().revision]

    for _ in 0..2 {
      hand_over(edit document)
      expect Autosave.latest().plan == document.plan and not seen.has(Autosave.latest().revision)
      seen.push(Autosave.latest().revision)
      document.change((edit plan) => plan.add_row())
    }
  }
}

// Main's own last save comes after it has left the screen, which a stalled terminal can prevent.
test "a change that comes just before the screen closes is saved without main's help" {
  var document = Document.new(tested_client())
  with Fs, Disk, FileInfo, FileControl = system.FakeDisk.new() {
    io.make_folders("acme")
    with Autosave = Exchange.new(Saver.new(none), document) {
      document.change((edit plan) => plan.remove_row(0))
      hand_over(edit document)
      Autosave.close()
      keep_saving("acme")
    }

    expect folder.load("acme").plan == document.plan.value
  }
}
