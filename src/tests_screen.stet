// The screen on which the tests are edited, one on each row.
import extra/term_ui as ui
import ./document { Document }
import ./fill { Refusal }
import ./grid { Cursor }
import ./navigation { DialogState }
import ./notice { Notice }
import ./own_pairs
import ./pairs { Cell, Row }
import ./picker { Choice, Picker }
import ./plan { Plan }
import ./result_dialog
import ./rules { OutOfSteps }

// Each is about the row that has the cursor.
type Dialog = picker(Picker) | own_pairs | result

pub type State { cursor: Cursor = Cursor {}, dialog: Dialog? = none }

pub fn State.new() -> State { State {} }

pub fn State.select_row(edit self, at: Size) { @cursor.row = at }

pub fn show(edit state: State, edit document: Document, edit notice: Notice) {
  setting_count = document.plan.settings.size
  if setting_count == 0 {
    return ui.panel("Tests", height: :fill, () => ui.text("Press 1 to list some settings first."))
  }

  // A setting may have been deleted since the cursor was put on it.
  state.cursor.setting = min(state.cursor.setting, setting_count - 1)
  state.cursor.row = grid.show(document, state.cursor)
  own_pairs.show_panel(document, state.cursor.row)

  if ui.is_pressed(:left) and state.cursor.setting > 0 { state.cursor.setting -= 1 }
  if ui.is_pressed(:right) and state.cursor.setting < setting_count - 1 {
    state.cursor.setting += 1
  }

  if pressed_edit(document.plan.value, state.cursor) is some(asked) {
    edit_row(asked, edit state, edit document, edit notice)
  }

  if state.cursor.row < document.plan.rows.size { row_keys(edit state, edit document, edit notice) }

  show_dialog(edit state, edit document, edit notice)
}

fn show_dialog(edit state: State, edit document: Document, edit notice: Notice) {
  cursor = state.cursor
  edit dialog = state.dialog else return
  shown = match edit dialog {
    :picker(picker) => show_picker(edit picker, cursor, edit document)
    :own_pairs => own_pairs.show_dialog(document, cursor.row)
    :result => result_dialog.show(edit document, cursor.row, edit notice)
  }

  if shown is :closed { state.dialog = none }
}

// The ways to change a row's cells.
type Edit = fill | choose | step | blank | unfill

fn pressed_edit(plan: Plan, cursor: Cursor) -> Edit? {
  var asked: Edit? = none
  if ui.is_pressed(:char('f'), help: "fill") { asked = :fill }
  if ui.is_pressed(:enter, help: "choose") { asked = :choose }
  if ui.is_pressed(:char(' '), help: "next") { asked = :step }
  if cursor.row < plan.rows.size {
    if ui.is_pressed(:backspace, help: "blank") or ui.is_pressed(:delete) { asked = :blank }
    if ui.is_pressed(:char('c'), help: "unfill") { asked = :unfill }
  }

  asked
}

fn edit_row(asked: Edit, edit state: State, edit document: Document, edit notice: Notice) {
  cursor = state.cursor
  if cursor.row < document.plan.rows.size and document.plan.results[cursor.row] is not none {
    notice = :refused("Not changed: row {cursor.row + 1} has a result. Press r and x to clear it.")
    return
  }

  match asked {
    :fill => notice = fill_row(edit state.cursor, edit document)
    :choose | :step => choose_value(asked, edit state, edit document, edit notice)
    :blank => set_cell(edit document, cursor, :blank)
    :unfill => document.change((edit plan) => plan.clear_filled_cells(cursor.row))
  }
}

fn choose_value(asked: Edit, edit state: State, edit document: Document, edit notice: Notice) {
  cursor = state.cursor
  setting = document.plan.settings[cursor.setting]
  current = row_at(document.plan.value, cursor)[cursor.setting].index()
  if setting.values.is_empty() {
    notice = :refused("{setting.name} has no values. Press 1 to add them.")
  } else if asked is :choose {
    state.dialog = :picker(Picker { selected: current else 0 })
  } else {
    next = if current is some(index) { (index + 1) % setting.values.size } else { 0 }
    set_cell(edit document, cursor, :typed(next))
  }
}

fn row_keys(edit state: State, edit document: Document, edit notice: Notice) {
  cursor = state.cursor
  if ui.is_pressed(:char('p'), help: "pairs") { state.dialog = :own_pairs }
  if ui.is_pressed(:char('d'), help: "delete") { notice = delete_row(edit document, cursor.row) }
  if ui.is_pressed(:char('r'), help: "result") { state.dialog = :result }
}

fn delete_row(edit document: Document, at: Size) -> Notice {
  lost = document.report.rows[at].own_pairs.size.with_noun("pair", "pairs")
  had = document.plan.results[at]
  document.change((edit plan) => plan.remove_row(at))
  given = had else return :done("Deleted row {at + 1}, and lost {lost}.")
  :done("Deleted row {at + 1}, which had {given.name}, and lost {lost}. Press u to undo.")
}

type NothingToGain {}

// On the line for a new row, the cursor moves on, so that holding the key makes a whole table.
fn fill_row(edit cursor: Cursor, edit document: Document) -> Notice {
  at = cursor.row
  is_new = at == document.plan.rows.size
  before = document.report
  is_changed = change_row(edit document, cursor, (edit plan) => {
    plan.fill_row(at)
    if is_new and not before.uncovered.any(pair => pairs.has_pair(plan.rows[at], pair)) {
      fail NothingToGain {}
    }
  }) catch e {
    return match e {
      NothingToGain(_) if before.uncovered.is_empty() => :done("Every pair is covered.")
      NothingToGain(_) => :done("No test can cover any of the pairs that are left.")
      Refusal(:forbidden(pair)) =>
        :refused("Not filled: {document.plan.describe(pair)} is forbidden.")
      Refusal(:dead_end) => :refused("Not filled: every way to complete it has a forbidden pair.")
      OutOfSteps(_) => :refused("Not filled: the search took too long. Try typing more of the row.")
    }
  }

  if not is_changed { return :refused("Row {at + 1} has no cell left to fill.") }
  if is_new { cursor.row += 1 }
  gained = document.report.covered_count - before.covered_count
  :done("Filled row {at + 1}, which covers {gained.with_noun("more pair", "more pairs")}.")
}

fn row_at(plan: Plan, cursor: Cursor) -> Row {
  plan.rows.get(cursor.row) else pairs.blank_row(plan.settings.size)
}

// If the cursor is on the line for a new row, this adds the row first. Returns whether anything
// changed.
fn change_row<E>(
  edit document: Document,
  cursor: Cursor,
  make_change: fn(edit Plan) fails E,
) -> ignorable Bool {
  document.change((edit plan) => {
    if cursor.row == plan.rows.size { plan.add_row() }
    make_change(edit plan)
  })
}

fn set_cell(edit document: Document, cursor: Cursor, cell: Cell) {
  change_row(edit document, cursor, (edit plan) => plan.set_cell(cursor.row, cursor.setting, cell))
}

fn show_picker(edit picker: Picker, cursor: Cursor, edit document: Document) -> DialogState {
  title = "{document.plan.settings[cursor.setting].name} for row {cursor.row + 1}"
  outcome = picker.show(title, choices_at(document.plan.value, cursor))
  if outcome is :chosen(index) { set_cell(edit document, cursor, :typed(index)) }
  if outcome is :open { :open } else { :closed }
}

// A value that makes a forbidden pair can still be chosen, since the other cell may be the next to
// change.
fn choices_at(plan: Plan, cursor: Cursor) -> List<Choice> {
  rules = plan.rules()
  others = pairs.values_in(row_at(plan, cursor))
  rules.values_of(cursor.setting).map(value => {
    clash = others.first_where(other => rules.forbids(value, other))
    warning = if clash is some(other) { "forbidden with {plan.label(other)}" } else { "" }
    Choice { name: plan.name_of(value), warning }
  })
}
