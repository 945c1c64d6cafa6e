// The folder in which a table is kept.
import io
import ./document { Document }
import ./export
import ./plan { Plan }
import ./plan_file

pub const table_name = "table.json"
pub const export_name = "export.csv"

// Creates the folder if it's missing, and keeps other copies of the program out of it until the
// result is dropped. Otherwise each would save over the other's changes.
pub fn reserve(folder: Path) -> io.Lock {
  io.make_folders(folder)
  io.lock("{folder}/", wait: 0s)
}

pub fn load(folder: Path) -> Plan {
  // Only a missing file gives a new table, which would be saved over whatever is there.
  claim if succeeds {
    plan_file.decode returned _ or any io.read(_, _) failed io.Error(e) { e.reason is :missing }
  }

  bytes = io.read("{folder}/{table_name}") catch io.Error { reason: :missing, .. } {
    return Plan.new()
  }

  plan_file.decode(bytes)
}

pub fn write_export(folder: Path, plan: Plan) {
  claim before io.save(_, contents, _) { export.is_export_of(contents, plan) }
  claim if succeeds { io.save returned _ }

  io.save("{folder}/{export_name}", export.to_csv(plan))
}

// Knows which revision of a document the folder holds.
pub type Saver { folder: Path, saved_revision: Int }

// The document has to be the one that was just loaded from the folder.
pub fn Saver.new(take folder: Path, document: Document) -> Saver {
  Saver { folder, saved_revision: document.revision }
}

pub fn Saver.is_behind(self, document: Document) -> Bool { @saved_revision != document.revision }

pub fn Saver.save_changes(edit self, document: Document) {
  // A change never counts as saved unless it was.
  claim @saved_revision == old @saved_revision or io.save returned _
  claim if succeeds { @saved_revision == document.revision }
  claim before io.save(_, contents, _) { contents == plan_file.encode(document.plan.value).bytes }

  if not @is_behind(document) { return }
  io.save("{@folder}/{table_name}", plan_file.encode(document.plan.value))
  @saved_revision = document.revision
}
