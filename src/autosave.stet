// Saves the table while it's on the screen. That takes a thread of its own, since leaving the
// screen blocks its whole thread for as long as the terminal takes no output.
//
// The view offers each version of the table, and the thread saves the latest. The table is saved
// when the Saver has saved that version. There's just one Saver, which the thread takes from the
// Exchange when it starts and puts back when it ends. Then main takes it for the last save.
import cores
import io
import tasks
import extra/term_ui as ui
import ./document { Document }
import ./folder { ChangedOutside, Saver, Version }
import ./notice { problem_style }

const save_interval = 250ms

// The screen has to be drawn again when this is woken.
pub const warning_changed = tasks.Notify.new()
const exchange_changed = tasks.Notify.new()

// ## What the two threads tell each other

pub type Exchange {
  offered: Version,
  // A save of that version has ended, whether or not it worked.
  is_tried: Bool = true,
  // Why the last save failed, if it did.
  problem: Text? = none,
  has_screen_closed: Bool = false,
  // This is none while someone has taken it.
  saver: Saver?,
}

pub locked port Autosave = Exchange {
  offer,
  latest,
  report,
  has_tried_latest,
  warning,
  close,
  is_closed,
  take_saver,
  put_back_saver,
}

// The document has to be the one that was just loaded.
pub fn Exchange.new(take saver: Saver, document: Document) -> Exchange {
  Exchange { offered: version_of(document), saver }
}

fn version_of(document: Document) -> Version {
  Version { plan: document.plan, revision: document.revision }
}

fn Exchange.offer(edit self, take version: Version) {
  if version.revision == @offered.revision { return }

  // A thread that's already behind will look again by itself, and waking it would slow a held key.
  if @is_tried { exchange_changed.wake_all() }
  (@offered, @is_tried) = (version, false)
}

fn Exchange.latest(self) -> Version { @offered }

// Says how the save of this revision went. A later one may have been offered meanwhile.
fn Exchange.report(edit self, revision: Int, take problem: Text?) {
  if problem != @problem { warning_changed.wake_all() }
  (@is_tried, @problem) = (revision == @offered.revision, problem)
  exchange_changed.wake_all()
}

fn Exchange.has_tried_latest(self) -> Bool { @is_tried }
fn Exchange.warning(self) -> Text? { @problem }

fn Exchange.close(edit self) {
  @has_screen_closed = true
  exchange_changed.wake_all()
}

fn Exchange.is_closed(self) -> Bool { @has_screen_closed }

fn Exchange.take_saver(edit self) -> Saver? { @saver.take() }
fn Exchange.put_back_saver(edit self, take saver: Saver) { @saver = saver }

// ## The screen's thread

// The view calls this on every pass, once it has handled the key.
pub fn hand_over(edit document: Document) {
  document.skip_past(Autosave.latest().revision)
  Autosave.offer(version_of(document))
}

// Ctrl-Z stops both threads, so this holds that key back until the save has been tried.
pub fn save_before_suspending() {
  ui.intercept_keys(event => {
    if event is :key(:char('z'), :ctrl) {
      _ = exchange_changed.wait_until(forever, () => Autosave.has_tried_latest())
    }

    false
  })
}

pub fn show_warning() {
  if Autosave.warning() is some(warning) { ui.text(warning, style: problem_style) }
}

// ## The thread that saves

type Job = keep_saving

locked port Threads = cores.Crew<Job>

pub data NoThread {}

pub NoThread is Shown {
  fn text(self) -> LogLine { "the system refused a thread for saving" }
}

// Keeps the table in the folder at `path` saved for as long as `screen` runs.
pub fn during(path: Path, screen: concurrent fn() -> ui.Ending) -> ui.Ending {
  with Threads = cores.Crew<Job>.new(1) {
    cores.with_threads(
      Threads,
      () => {
        if not Threads.start(:keep_saving) { fail NoThread {} }
        ending = screen()
        Autosave.close()
        ending
      },
      (take _job) => keep_saving(path),
    )
  }
}

// After a failure the tester can go on working, and the save is tried again.
fn keep_saving(path: Path) {
  // However it comes to end, it tries a last save.
  claim Saver.finish called

  var saver = Autosave.take_saver() else panic("only one thread saves")
  loop {
    _ = exchange_changed.wait_until(forever, () => {
      Autosave.is_closed() or not saver.has_saved(Autosave.latest())
    })

    if Autosave.is_closed() or tasks.is_canceled() { break }

    version = Autosave.latest()
    Autosave.report(version.revision, try_to_save(edit saver, path, version))
    _ = exchange_changed.wait_until(save_interval, () => Autosave.is_closed())
  }

  // The program may be killed while it waits to leave the screen. If it does leave, main tries this
  // again, and reports a failure.
  as_cleanup(() => saver.finish(path, Autosave.latest())) catch _ {}
  Autosave.put_back_saver(saver)
}

// Returns the warning to show if it fails.
fn try_to_save(edit saver: Saver, path: Path, version: Version) -> Text? {
  saver.save_changes(path, version) catch e {
    return match e {
      ChangedOutside(_) => "Not saved: {e}. Moving it away lets your table be saved."
      io.Error(_) => "Not saved: {e}"
    }
  }

  none
}
