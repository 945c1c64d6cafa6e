// pairwise FOLDER
//
// Edits a table of pairwise tests on the terminal, and saves it in FOLDER as it changes.
import cli
import io
import screen_io { ScreenIo }
import system
import tasks
import terminal
import extra/term_ui as ui
import ./app { App }
import ./document { Document }
import ./folder { Saver }
import ./keyboard
import ./notice { Notice, problem_style }
import ./plan_file
import ./view

// Edits the table of pairwise tests that's kept in FOLDER, or starts a new one there.
data Options { folder: cli.File }

Options is cli.Cli { folder as "FOLDER" }

// A table that can't be read is never saved over, and nothing else writes a file but the export.
claim before Saver.save(_, _) { folder.load returned _ }
claim never uses files except [files.read, folder.reserve, folder.write_export, Saver.save]

// How long the program has to finish after a signal such as SIGTERM.
const time_to_stop = 5s
const save_interval = 250ms

type Failure { message: LogLine }

type State { app: App, saver: Saver, last_save: MonotonicTime, save_problem: Text? = none }

// After a failure the tester can go on working, and the save is tried again.
fn save(edit state: State) {
  state.save_problem = none
  state.saver.save_changes(state.app.document) catch e {
    state.save_problem = match e {
      folder.ChangedOutside(_) => "Not saved: {e}. Moving it away lets your table be saved."
      io.Error(_) => "Not saved: {e}"
    }
  }

  state.last_save = Clock.monotonic()
}

fn autosave(edit state: State) {
  // Neither the timer nor a signal is heard while keys are waiting, and on a large table a held key
  // can pile up minutes of them. So both are looked at before each key.
  ui.intercept_keys(event => {
    is_stopping = not tasks.yield_now()
    if is_stopping {
      ui.quit()
    } else if event is :key(:char('z'), :ctrl)
        or Clock.monotonic() - state.last_save >= save_interval {
      save(edit state)
    }

    is_stopping
  })

  if state.saver.is_behind(state.app.document) and ui.every("save", save_interval) {
    save(edit state)
  }

  if state.save_problem is some(problem) { ui.text(problem, style: problem_style) }
}

fn export(path: Path, document: Document) -> Notice {
  folder.write_export(path, document.plan.value) catch e { return :refused("Not exported: {e}") }
  tests = document.plan.rows.size.with_noun("test", "tests")
  gaps = document.report.uncovered.size.with_noun("uncovered pair", "uncovered pairs")
  :done("Exported {tests} and {gaps} to {path.display()}/{folder.export_name}.")
}

// Takes over the terminal, runs the view until it ends, and then puts the terminal back.
fn run_on_screen(path: Path, edit state: State) -> ui.Ending {
  (ending, received) = terminal.full_screen(time_to_stop, screen => {
    with ScreenIo = screen.io(), ScreenIo = keyboard.WithAltEscape {} {
      ui.run(edit state, (edit draft, edit provider) => with ui.View = edit provider {
        view.show(edit draft.app)
        if ui.is_pressed(:char('e'), help: "export") {
          draft.app.notice = export(path, draft.app.document)
        }

        autosave(edit draft)
      })
    }
  }) catch e {
    fail Failure { message: "can't use the terminal: {e}" }
  }

  // If a signal stopped the program, it exits by that signal once main has returned.
  if received is some(signal) { Signals.exit_with_signal(signal) }
  ending
}

fn run(path: Path) -> ui.Ending {
  // It never ends well without saving once the screen has closed.
  claim if succeeds {
    after run_on_screen(_, _) returned _ { Saver.finish returned _ }
  }

  _lock = folder.reserve(path) catch e {
    if e.reason is :busy {
      fail Failure { message: "that table is open in another window" }
    }

    fail Failure { message: "can't use the folder: {e}" }
  }

  loaded = folder.load(path) catch e {
    reason: LogLine = match e {
      io.Error(problem) => "{problem}"
      plan_file.Invalid(problem) => "{system.unquoted_line(problem.reason)}"
    }

    fail Failure { message: "can't read {folder.table_name}: {reason}" }
  }

  app = App.new(loaded.plan)
  saver = Saver.new(path, app.document, loaded.contents)
  var state = State { saver, app, last_save: Clock.monotonic() }
  ending = run_on_screen(path, edit state)
  state.saver.finish(state.app.document) catch e {
    Console.print(plan_file.encode(state.app.document.plan.value))
    fail Failure { message: "can't save {folder.table_name}, so it's printed above: {e}" }
  }

  ending
}

fn main() -> u8 {
  options = cli.read<Options>("pairwise") catch e { return cli.report(e) }
  ending = run(options.folder.path()) catch e { return io.report(1, "pairwise: {e.message}") }
  match ending {
    :quit => 0
    :interrupted => 130  // as a shell reports Ctrl-C
  }
}
