// Helpers for the tests that run the real main on a simulated machine, where waiting takes no time.
import tasks
import extra/tui
import server/scenarios {
  HostProcess, becomes_true, main_host, read_file, start_command, write_file,
}
import ./driver { down, right }
import ./helpers { tested_client }
import ./plan { Plan }
import ./plan_file

pub const table_path = "acme/table.json"
pub const leave_full_screen = "\x1b[?1049l"

pub fn start() -> HostProcess {
  app = start_command("acme", has_terminal: true)
  press(app, "", "quit")
  app
}

pub fn start_with(plan: Plan) -> HostProcess {
  write_file(table_path, plan_file.encode(plan))
  start()
}

pub fn screen(app: HostProcess) -> Text {
  var pane = tui.Pane.new(80, 24, 0)
  _ = pane.push(app.terminal_output().bytes)
  pane.frame(0).text()
}

// Types the keys, and waits for the screen to show the text.
pub fn press(app: HostProcess, keys: Str, expected: Str) {
  app.type_text(keys)
  expect becomes_true(2s, () => screen(app).contains(expected))
}

// Types the keys, and returns the screen once they can't be part of a longer key.
pub fn settle(app: HostProcess, keys: Str) -> ignorable Text {
  app.type_text(keys)
  _ = tasks.sleep(100ms)
  screen(app)
}

pub fn saved_plan() -> Plan {
  plan_file.decode(read_file(table_path) else panic("there's no table"))
}

pub fn saved_settings() -> List<Text> {
  plan_file.decode(read_file(table_path) else return []).settings.map(setting => setting.name)
}

pub fn printed_table(app: HostProcess) -> Plan {
  printed = app.terminal_output().cut_text(leave_full_screen).1 else panic("it's still on screen")
  plan_file.decode(printed.cut_last('}').0 + "}")
}

pub fn remove_table() {
  main_host().edit_disk(disk => { _ = disk.files.swap_remove(table_path) })
}

// In `tested_client`, Space on row 3's language makes it Telugu.
pub const edit_row_3 = "{down}{down}{right} "

pub fn with_telugu_in_row_3() -> Plan {
  var edited = tested_client()
  edited.set_cell(2, 1, :typed(0))
  edited
}
