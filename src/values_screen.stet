// The screen that lists each setting, with its values below it.
import extra/term_ui as ui
import extra/tui { Style }
import ./document { Document }
import ./notice { Notice, problem_style }
import ./pairs { Value }
import ./picker { Choice, Picker }
import ./plan { Plan }

// A line of the list.
type Entry = setting(Size) | value(Value)

type Question = new_setting | new_value(setting: Size) | new_name(Entry)
type Prompt { question: Question, typed: Text = "", problem: Text = "" }

// A value whose successor is being chosen.
type Replacing { retired: Value, picker: Picker = Picker {} }

pub type State { selected: Size = 0, prompt: Prompt? = none, replacing: Replacing? = none }

pub fn State.new() -> State { State {} }

fn entries_of(plan: Plan) -> List<Entry> {
  rules = plan.rules()
  var entries = List<Entry>()
  for setting in 0..plan.settings.size {
    entries.push(:setting(setting))
    for value in rules.values_of(setting) { entries.push(:value(value)) }
  }

  entries
}

fn Entry.setting_index(self) -> Size {
  match self {
    :setting(setting) => setting
    :value(value) => value.setting
  }
}

fn Entry.name_in(self, plan: Plan) -> Text {
  match self {
    :setting(setting) => plan.settings[setting].name
    :value(value) => plan.name_of(value)
  }
}

pub fn show(edit state: State, edit document: Document, edit notice: Notice) {
  entries = entries_of(document.plan.value)
  ui.panel("Settings and their values", height: :fill, () => {
    if entries.is_empty() {
      ui.text("Press s to add a setting, such as Device or Language.")
    }

    state.selected = ui.list("entries", entries.size, state.selected, at => {
      name = entries[at].name_in(document.plan.value)
      match entries[at] {
        :setting(_) => ui.label(name, style: Style { bold: true })
        :value(_) => ui.label("  {name}")
      }
    })
  })

  if ui.is_pressed(:char('s'), help: "add setting") {
    state.prompt = Prompt { question: :new_setting }
  }

  if entries.get(state.selected) is some(entry) {
    entry_keys(entry, edit state, edit document, edit notice)
  }

  show_prompt(edit state, edit document, edit notice)
  show_successors(edit state, edit document, edit notice)
}

fn entry_keys(entry: Entry, edit state: State, edit document: Document, edit notice: Notice) {
  name = entry.name_in(document.plan.value)
  if ui.is_pressed(:char('a'), help: "add values") {
    state.prompt = Prompt { question: :new_value(entry.setting_index()) }
  }

  if ui.is_pressed(:char('r'), help: "rename") {
    state.prompt = Prompt { question: :new_name(entry), typed: name }
  }

  if ui.is_pressed(:char('d'), help: "delete") {
    document.change((edit plan) => match entry {
      :setting(setting) => plan.remove_setting(setting)
      :value(value) => plan.remove_value(value)
    })

    notice = :done("Deleted {name}, with its cells and forbidden pairs. Press u to undo.")
  }

  if ui.is_pressed(:char('m'), help: "replace") and entry is :value(retired) {
    setting = document.plan.settings[retired.setting]
    if setting.values.size == 1 {
      notice = :refused("Not replaced: {setting.name} has no other value.")
    } else {
      state.replacing = Replacing { retired }
    }
  }
}

fn show_successors(edit state: State, edit document: Document, edit notice: Notice) {
  var replacing = state.replacing else return
  retired = replacing.retired
  others = document.plan.rules().values_of(retired.setting).filter(value => value != retired)
  choices = others.map(value => Choice { name: document.plan.name_of(value) })
  outcome = replacing.picker.show("Replace {document.plan.name_of(retired)} with", choices)
  state.replacing = if outcome is :open { replacing } else { none }
  if outcome is :chosen(at) {
    before = document.plan
    document.change((edit plan) => plan.replace_value(retired, others[at]))
    notice = :done(describe_replacement(before.value, document.plan.value, retired, others[at]))
  }
}

// Both values are given by their positions in `before`.
fn describe_replacement(before: Plan, after: Plan, retired: Value, successor: Value) -> Text {
  var replaced = 0, forbidden = 0, blanked = 0
  for at, row in after.rows {
    if pairs.value_at(before.rows[at], retired.setting) != retired { continue }
    if row[retired.setting] is :blank {
      blanked += 1
    } else {
      replaced += 1
      if pairs.has_any_pair(row, after.forbidden) { forbidden += 1 }
    }
  }

  names = "{before.name_of(retired)} with {before.name_of(successor)}"
  var message = "Replaced {names} in {replaced.with_noun("row", "rows")}."
  if forbidden > 0 {
    message.add(" {forbidden.with_noun("of them has", "of them have")} a forbidden pair.")
  }

  if blanked > 0 {
    message.add(" {blanked.with_noun("row has", "rows have")} a result, and got a blank instead.")
  }

  message
}

fn show_prompt(edit state: State, edit document: Document, edit notice: Notice) {
  var prompt = state.prompt else return
  title = match prompt.question {
    :new_setting => "New setting"
    :new_value(setting) => "New value of {document.plan.settings[setting].name}"
    :new_name(entry) => "Rename {entry.name_in(document.plan.value)}"
  }

  ui.dialog("prompt", title, () => {
    is_entered = ui.text_input("name", edit prompt.typed)
    ui.label(prompt.problem, style: problem_style)
    ui.label("Enter accepts, and Esc closes.", style: ui.theme().muted)
    state.prompt = prompt
    if is_entered { answer(prompt, edit state, edit document, edit notice) }
    if ui.is_pressed(:escape) { state.prompt = none }
  })
}

fn answer(prompt: Prompt, edit state: State, edit document: Document, edit notice: Notice) {
  state.prompt = none
  if prompt.typed.is_empty() { return }

  is_changed = document.change((edit plan) => prompt.apply_to(edit plan)) catch problem {
    state.prompt = Prompt { ..prompt, problem: "Sorry, {problem.message}." }
    return
  }

  plan = document.plan.value
  match prompt.question {
    :new_setting => state.ask_for_next_value(plan.settings.size - 1, plan)
    :new_value(setting) => state.ask_for_next_value(setting, plan)
    :new_name(:value(value)) => if is_changed { notice = warn_of_results(plan, value) }
    :new_name(:setting(_)) => {}
  }
}

fn Prompt.apply_to(self, edit plan: Plan) {
  match @question {
    :new_setting => plan.add_setting(@typed)
    :new_value(setting) => plan.add_value(setting, @typed)
    :new_name(:setting(setting)) => plan.rename_setting(setting, @typed)
    :new_name(:value(value)) => plan.rename_value(value, @typed)
  }
}

// Values come in lists, so it goes on asking for them, with the setting's last line selected.
fn State.ask_for_next_value(edit self, setting: Size, plan: Plan) {
  @prompt = Prompt { question: :new_value(setting) }
  @selected = entries_of(plan).count(entry => entry.setting_index() <= setting) - 1
}

// Renaming is for typos, so the new name takes over the old one's results.
fn warn_of_results(plan: Plan, renamed: Value) -> Notice {
  var count = 0
  for at, row in plan.rows {
    if plan.results[at] is not none and pairs.value_at(row, renamed.setting) == renamed {
      count += 1
    }
  }

  if count == 0 { return :quiet }
  rows = count.with_noun("row with a result now says", "rows with a result now say")
  :done("{rows} {plan.name_of(renamed)}. If that's a different value, press u and add it instead.")
}
