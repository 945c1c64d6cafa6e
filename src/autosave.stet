// Saves the table while it's on the screen. That takes a thread of its own, since leaving the
// screen blocks its whole thread for as long as the terminal takes no output.
import cores
import io
import tasks
import extra/term_ui as ui
import ./document { Document }
import ./folder { ChangedOutside, Saver, Version }
import ./notice { problem_style }
import ./plan { Plan }

const save_interval = 250ms

// The screen has to be drawn again when this is woken.
pub const warning_changed = tasks.Notify.new()
const exchange_changed = tasks.Notify.new()

// What the two threads tell each other.
pub type Exchange {
  pub readonly latest: Version,
  offered_revision: Int,
  // These are from the last try at saving.
  pub readonly saver: Saver,
  tried_changes: Int = 0,
  warning: Text? = none,
  is_closed: Bool = false,
}

pub locked port Autosave = Exchange { offer, report, close, current }

// The document has to be the one that was just loaded.
pub fn Exchange.new(take saver: Saver, document: Document) -> Exchange {
  latest = Version { plan: document.plan, changes: 0 }
  Exchange { latest, offered_revision: document.revision, saver }
}

// It counts the changes itself, since a revision is used again after a panic has taken a key back.
fn Exchange.offer(edit self, take plan: Frozen<Plan>, revision: Int) {
  if revision == @offered_revision { return }

  // A thread that's already behind will look again by itself, and waking it would slow a held key.
  if @has_tried_latest() { exchange_changed.wake_all() }
  @offered_revision = revision
  @latest = Version { plan, changes: @latest.changes + 1 }
}

fn Exchange.has_tried_latest(self) -> Bool { @tried_changes == @latest.changes }

fn Exchange.report(edit self, take saver: Saver, changes: Int, take warning: Text?) {
  if warning != @warning { warning_changed.wake_all() }
  (@saver, @tried_changes, @warning) = (saver, changes, warning)
  exchange_changed.wake_all()
}

fn Exchange.close(edit self) {
  @is_closed = true
  exchange_changed.wake_all()
}

fn Exchange.current(self) -> Exchange { self }

fn wait_until(timeout: Duration = forever, test: nonblocking fn(Exchange) -> Bool) {
  _ = exchange_changed.wait_until(timeout, () => test(Autosave.current()))
}

// The view calls this last, to hand over its table and to show why that isn't saved.
pub fn show(document: Document) {
  Autosave.offer(document.plan, document.revision)
  ui.intercept_keys(event => {
    // Ctrl-Z stops both threads, so the save has to come first.
    if event is :key(:char('z'), :ctrl) { wait_until(test: now => now.has_tried_latest()) }
    false
  })

  if Autosave.current().warning is some(warning) { ui.text(warning, style: problem_style) }
}

locked port Threads = cores.Crew<Saver>

pub data NoThread {}

pub NoThread is Shown {
  fn text(self) -> LogLine { "the system refused a thread for saving" }
}

// Keeps the table in the folder at `path` saved for as long as `screen` runs.
pub fn during(path: Path, screen: concurrent fn() -> ui.Ending) -> ui.Ending {
  with Threads = cores.Crew<Saver>.new(1) {
    cores.with_threads(
      Threads,
      () => {
        if not Threads.start(Autosave.current().saver) { fail NoThread {} }
        ending = screen()
        Autosave.close()
        ending
      },
      (take saver) => keep_saving(path, saver),
    )
  }
}

// After a failure the tester can go on working, and the save is tried again.
fn keep_saving(path: Path, take saver: Saver) {
  loop {
    wait_until(test: now => now.is_closed or saver.is_behind(now.latest))
    if Autosave.current().is_closed or tasks.is_canceled() { break }

    version = Autosave.current().latest
    var warning: Text? = none
    saver.save_changes(path, version) catch e {
      warning = match e {
        ChangedOutside(_) => "Not saved: {e}. Moving it away lets your table be saved."
        io.Error(_) => "Not saved: {e}"
      }
    }

    Autosave.report(saver, version.changes, warning)
    wait_until(save_interval, now => now.is_closed)
  }

  // After a signal, the program may be killed while it waits to leave the screen. If it does leave,
  // main tries this again, and reports a failure.
  if tasks.is_canceled() {
    version = Autosave.current().latest
    as_cleanup(() => saver.finish(path, version)) catch _ {}
    Autosave.report(saver, version.changes, none)
  }
}
