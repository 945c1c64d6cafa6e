// The folder in which a table is kept.
import file_changes { Snapshot }
import io
import ./export
import ./plan { Plan }
import ./plan_file

pub const table_name = "table.json"
pub const export_name = "export.csv"

// Creates the folder if it's missing, and keeps other copies of the program out of it until the
// result is dropped. Otherwise each would save over the other's changes.
pub fn reserve(folder: Path) -> io.Lock {
  io.make_folders(folder)
  io.lock("{folder}/", wait: 0s)
}

// `contents` is none if there was no file.
pub data Loaded { plan: Plan, contents: List<u8>? }

pub fn load(folder: Path) -> Loaded {
  // Only a missing file gives a new table.
  claim if succeeds {
    plan_file.decode returned _ or any io.read(_, _) failed io.Error(e) { e.reason is :missing }
  }

  bytes = io.read("{folder}/{table_name}") catch io.Error { reason: :missing, .. } {
    return Loaded { plan: Plan.new(), contents: none }
  }

  Loaded { plan: plan_file.decode(bytes), contents: bytes }
}

pub fn write_export(folder: Path, plan: Plan) {
  claim before io.save(_, contents, _) { export.is_export_of(contents, plan) }
  claim if succeeds { io.save returned _ }

  io.save("{folder}/{export_name}", export.to_csv(plan))
}

pub data ChangedOutside {}

pub ChangedOutside is Shown {
  fn text(self) -> LogLine { "table.json was changed outside the program" }
}

// A table, and its document's revision.
pub data Version { plan: Frozen<Plan>, revision: Int }

// An edit that was undone still counts.
fn Version.is_edited(self) -> Bool { @revision != 0 }

// Knows which version of the table the folder holds, and in which bytes. It can't be copied, so
// whoever has it has the current one.
pub unique type Saver {
  saved_revision: Int = 0,
  // What table.json held when it was last read or written.
  known: Frozen<List<u8>?>,
  // A save that failed may still have put these in the file.
  attempted: Frozen<List<u8>?> = Frozen.of(none),
}

// `contents` has to be what was just loaded from the folder.
pub fn Saver.new(take contents: List<u8>?) -> Saver { Saver { known: Frozen.of(contents) } }

pub fn Saver.has_saved(self, version: Version) -> Bool { @saved_revision == version.revision }

pub fn Saver.save_changes(edit self, folder: Path, version: Version) {
  // A change never counts as saved unless it was.
  claim @saved_revision == old @saved_revision or Saver.save returned _
  claim if succeeds { @saved_revision == version.revision }

  if not @has_saved(version) { @save(folder, version) }
}

// Like `save_changes`, but it doesn't take for granted that the file still holds the last save.
pub fn Saver.finish(edit self, folder: Path, version: Version) {
  claim if succeeds and version.revision != 0 {
    Saver.save returned _
      or (old @saved_revision == version.revision
        and any file_changes.snapshot(_, _) returned found { found.bytes == old @known.value })
  }

  path: Path = "{folder}/{table_name}"
  needs_save = if version.is_edited() {
    not @has_saved(version) or file_changes.snapshot(path).bytes != @known.value
  } else {
    // A tester who only looked has no work to lose, so a change from outside is no error, and a
    // save would report it as one. All that's left is to bring back a file that was deleted.
    @known.value is not none and not io.exists(path)
  }

  if needs_save { @save(folder, version) }
}

spec fn is_file_of(contents: List<u8>?, version: Version) -> Bool {
  contents is some(bytes) and bytes == plan_file.encode(version.plan.value).bytes
}

fn Saver.save(edit self, folder: Path, version: Version) {
  claim if succeeds {
    Snapshot.replace_if_unchanged returned _ and @saved_revision == version.revision
  } else {
    @saved_revision == old @saved_revision
  }

  // It writes this table, and only in place of nothing or of bytes that the program read or wrote.
  claim never uses files except [files.read, Snapshot.replace_if_unchanged]
  claim before Snapshot.replace_if_unchanged(replaced, _, contents, _) {
    contents == plan_file.encode(version.plan.value).bytes
      and (replaced.bytes is none
        or replaced.bytes == old @known.value
        or replaced.bytes == old @attempted.value)
  }

  // What something else wrote never comes to count as the program's own.
  claim if succeeds { is_file_of(@known.value, version) }
  claim @attempted == old @attempted or is_file_of(@attempted.value, version)
  claim @known == old @known or @known == old @attempted or is_file_of(@known.value, version)

  path: Path = "{folder}/{table_name}"
  found = file_changes.snapshot(path)
  if found.bytes is not none {
    if found.bytes == @attempted.value { @known = @attempted }
    if found.bytes != @known.value { fail ChangedOutside {} }
  }

  contents = plan_file.encode(version.plan.value).into_bytes()
  @attempted = Frozen.of(some(contents))
  found.replace_if_unchanged(path, contents) catch io.Error { reason: :changed, .. } {
    fail ChangedOutside {}
  }

  @known = @attempted
  @saved_revision = version.revision
}
