// pairwise FOLDER
//
// Edits a table of pairwise tests on the terminal, and saves it in FOLDER as it changes.
import cli
import io
import screen_io { ScreenIo }
import system
import tasks
import terminal
import extra/term_ui as ui
import ./app { App }
import ./autosave { Autosave, Exchange }
import ./document { Document }
import ./folder { Saver }
import ./held_output { Held, HeldOutput, HoldingWrites }
import ./keyboard
import ./notice { Notice }
import ./plan_file
import ./view

// Edits the table of pairwise tests that's kept in FOLDER, or starts a new one there.
data Options { folder: cli.File }

Options is cli.Cli { folder as "FOLDER" }

// A table that can't be read is never saved over, and nothing else writes a file but the export.
claim before Saver.save(_, _, _) { folder.load returned _ }
claim never uses files except [files.read, folder.reserve, folder.write_export, Saver.save]

// How long the program has to finish after a signal such as SIGTERM.
const time_to_stop = 5s

type Failure { message: LogLine }

fn export(path: Path, document: Document) -> Notice {
  folder.write_export(path, document.plan.value) catch e { return :refused("Not exported: {e}") }
  tests = document.plan.rows.size.with_noun("test", "tests")
  gaps = document.report.uncovered.size.with_noun("uncovered pair", "uncovered pairs")
  :done("Exported {tests} and {gaps} to {path.display()}/{folder.export_name}.")
}

fn show(path: Path, edit app: App) {
  view.show(edit app)
  if ui.is_pressed(:char('e'), help: "export") { app.notice = export(path, app.document) }

  // A signal isn't heard while keys are waiting, and on a large table a held key can pile up
  // minutes of them. So it's looked for before each key.
  ui.intercept_keys(_ => {
    is_stopping = not tasks.yield_now()
    if is_stopping { ui.quit() }
    is_stopping
  })

  autosave.hand_over(edit app.document)
  autosave.save_before_suspending()
  autosave.show_warning()
}

fn run_view(path: Path, screen: terminal.Screen, start: App) -> ui.Ending {
  var app = copy start
  options = ui.Options { redraw_on: autosave.warning_changed }
  with ScreenIo = screen.io(), ScreenIo = HoldingWrites {}, ScreenIo = keyboard.WithAltEscape {} {
    ui.run(edit app, options, (edit draft, edit provider) => with ui.View = edit provider {
      show(path, edit draft)
    })
  }
}

// Takes over the terminal, runs the view until it ends, and then puts the terminal back.
fn run_on_screen(path: Path, start: App) -> ui.Ending {
  (ending, received) = terminal.full_screen(time_to_stop, screen => with HeldOutput = Held.new() {
    view_ending = autosave.during(path, () => run_view(path, screen, start))
    with ScreenIo = screen.io() { held_output.write_out() }
    view_ending
  }) catch e {
    fail Failure { message: "can't use the terminal: {e}" }
  }

  // If a signal stopped the program, it exits by that signal once main has returned.
  if received is some(signal) { Signals.exit_with_signal(signal) }
  ending
}

fn run(path: Path) -> ui.Ending {
  // It never ends well without saving once the screen has closed.
  claim if succeeds {
    after run_on_screen(_, _) returned _ { Saver.finish returned _ }
  }

  _lock = folder.reserve(path) catch e {
    if e.reason is :busy {
      fail Failure { message: "that table is open in another window" }
    }

    fail Failure { message: "can't use the folder: {e}" }
  }

  loaded = folder.load(path) catch e {
    reason: LogLine = match e {
      io.Error(problem) => "{problem}"
      plan_file.Invalid(problem) => "{system.unquoted_line(problem.reason)}"
    }

    fail Failure { message: "can't read {folder.table_name}: {reason}" }
  }

  app = App.new(loaded.plan)
  exchange = Exchange.new(Saver.new(loaded.contents), app.document)
  (ending, latest, returned) = with Autosave = take exchange {
    (run_on_screen(path, app), Autosave.latest(), Autosave.take_saver())
  }

  var saver = take returned else panic("the thread that saves has ended")
  saver.finish(path, latest) catch e {
    Console.print(plan_file.encode(latest.plan.value))
    fail Failure { message: "can't save {folder.table_name}, so it's printed above: {e}" }
  }

  ending
}

fn main() -> u8 {
  options = cli.read<Options>("pairwise") catch e { return cli.report(e) }
  ending = run(options.folder.path()) catch e { return io.report(1, "pairwise: {e.message}") }
  match ending {
    :quit => 0
    :interrupted => 130  // as a shell reports Ctrl-C
  }
}
