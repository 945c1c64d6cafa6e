// What happens when something else changes table.json while the program has it open.
import sim
import tasks
import server/scenarios { becomes_true, main_host, read_file, write_file }
import ./driver { down, squeezed }
import ./helpers { started_client, tested_client }
import ./machine {
  edit_row_3, press, printed_table, remove_table, saved_plan, screen, settle, start, start_with,
  table_path, with_telugu_in_row_3,
}
import ./main { run_scene }

fn with_row_3_failed() -> Text { plan_file.encode(tested_client("ynn")) }

// What the tester, or another program, may do while the table is open.
type Step = edit_cell | change_file | restore_backup | copy_file | delete_file

test "a table.json that was changed outside is left alone, and my table is printed" with scenarios {
  outside = each(with_row_3_failed(), "shopping list", "")
  run_scene(() => {
    app = start_with(tested_client())
    write_file(table_path, outside)
    press(app, edit_row_3, "Not saved")
    expect squeezed(screen(app)).contains(
      "Not saved: table.json was changed outside the program. Moving it away lets your table be saved."
    )

    app.type_text("q")
    expect app.wait_for_exit(1s) == 1 and read_file(table_path) == outside
    expect printed_table(app) == with_telugu_in_row_3()
  })
}

test "once the changed file is moved away, my table is saved" with scenarios {
  run_scene(() => {
    app = start_with(tested_client())
    write_file(table_path, with_row_3_failed())
    press(app, edit_row_3, "Not saved")
    remove_table()
    expect becomes_true(1s, () => not screen(app).contains("Not saved"))
    expect saved_plan() == with_telugu_in_row_3()
    app.type_text("q")
    expect app.wait_for_exit(1s) == 0
  })
}

test "a table.json that appears after the start is left alone" with scenarios {
  run_scene(() => {
    app = start()
    write_file(table_path, with_row_3_failed())
    press(app, "sDevice\r\r", "changed outside")
    app.type_text("q")
    expect app.wait_for_exit(1s) == 1 and read_file(table_path) == with_row_3_failed()
  })
}

test "a table.json that was deleted is written again at exit" with scenarios {
  run_scene(() => {
    app = start_with(tested_client())
    remove_table()
    app.type_text("q")
    expect app.wait_for_exit(1s) == 0 and saved_plan() == tested_client()
  })
}

test "a change from outside is no error if I've edited nothing" with scenarios {
  run_scene(() => {
    app = start_with(tested_client())
    write_file(table_path, with_row_3_failed())
    app.type_text("q")
    expect app.wait_for_exit(1s) == 0 and read_file(table_path) == with_row_3_failed()
  })
}

test "an edit that was undone and saved still makes a later change an error" with scenarios {
  run_scene(() => {
    app = start_with(started_client())
    press(app, "{down} u", "Undone.")
    _ = tasks.sleep(500ms)
    outside = plan_file.encode(tested_client("y"))
    write_file(table_path, outside)
    _ = tasks.sleep(1s)
    expect not app.terminal_output().contains("saved")

    app.type_text("q")
    expect app.wait_for_exit(1s) == 1 and read_file(table_path) == outside
    expect printed_table(app) == started_client()
  })
}

test "a folder that was deleted isn't made again, and my table is printed" with scenarios {
  run_scene(() => {
    app = start_with(started_client())
    remove_table()
    main_host().edit_disk(disk => { _ = disk.folders.swap_remove("acme") })
    press(app, "{down} ", "Not saved")
    app.type_text("q")
    expect app.wait_for_exit(1s) == 1 and read_file(table_path) is none
    expect printed_table(app).rows[1] == helpers.row("BBA")
    main_host().edit_disk(disk => { expect not disk.folders.has("acme") })
  })
}

test "an exact copy of table.json is no change" with scenarios {
  run_scene(() => {
    app = start_with(tested_client())
    remove_table()
    write_file(table_path, plan_file.encode(tested_client()))
    app.type_text(edit_row_3)
    expect becomes_true(500ms, () => saved_plan() == with_telugu_in_row_3())
    expect not app.terminal_output().contains("saved")
  })
}

test "a save that failed after its rename isn't taken for a change from outside" with scenarios {
  run_scene(() => {
    app = start_with(tested_client())
    main_host().edit_disk(disk => disk.syncs_before_failure = 1)
    press(app, edit_row_3, "Not saved")
    expect saved_plan() == with_telugu_in_row_3()
    settle(app, "u")
    main_host().edit_disk(disk => disk.syncs_before_failure = none)
    expect becomes_true(1s, () => not screen(app).contains("Not saved"))
    expect saved_plan() == tested_client()
  })
}

test "whatever happens to table.json, nobody's work is lost without a word" (steps: List<Step>)
    with scenarios {
  run_scene(() => {
    // The program wouldn't write this blank line.
    var own = plan_file.encode(tested_client()) + "\n"
    var file: Text? = own
    var backup = copy own, mine = tested_client(), has_edited = false, is_unsaved = false
    write_file(table_path, own)
    app = start()
    settle(app, "{down}{down}")
    for number, step in steps.first_items(10) {
      match step {
        :edit_cell => {
          app.type_text(" ")
          device = mine.rows[2][0].index() else panic("it's never blank")
          mine.set_cell(2, 0, :typed((device + 1) % 3))
          (has_edited, is_unsaved) = (true, true)
        }
        :change_file => file = own.replace("Card", number.zero_pad(4))
        :restore_backup => file = backup
        :copy_file => backup = own
        :delete_file => file = none
      }

      if step is not :edit_cell {
        remove_table()
        if file is some(contents) { write_file(table_path, contents) }
      }

      if is_unsaved and (file is none or file == own) {
        own = plan_file.encode(mine)
        (file, is_unsaved) = (own, false)
      }

      _ = tasks.sleep(400ms)
      expect read_file(table_path) == file and screen(app).contains("Not saved") == is_unsaved
    }

    app.type_text("q")
    is_refused = has_edited and file is some(contents) and contents != own
    expect app.wait_for_exit(1s) == if is_refused { 1 } else { 0 }
    expect read_file(table_path) == (file else plan_file.encode(mine))
    if is_refused { expect printed_table(app) == mine }
  })
}

test "a change from outside during a save is lost only in the instant before its rename"
    with scenarios {
  run_scene(() => {
    var lost_at = List<Int>(), operation = 1
    loop {
      app = start_with(tested_client())
      (code, outside) = sim.pause_at_file_operation(
        operation,
        1m,
        () => {
          app.type_text("{edit_row_3}q")
          app.wait_for_exit(1s)
        },
        _ => write_file(table_path, with_row_3_failed()),
      )

      expect code is some(0 | 1)
      if outside is none { break }
      if read_file(table_path) != with_row_3_failed() { lost_at.push(operation) }
      operation += 1
    }

    // No system can compare and rename in one step. These are the calls from the library's last
    // read of the file, which follows the slow sync, to its rename.
    expect lost_at.size == 5 and lost_at[4] == lost_at[0] + 4
  })
}
