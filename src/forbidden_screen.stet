// The screen that lists the forbidden pairs.
import extra/term_ui as ui
import ./document { Document }
import ./notice { Notice }
import ./pairs { Pair, Value }
import ./picker { Choice, Picker }

// A new pair's values are chosen one after the other.
type Draft { first: Value? = none, picker: Picker = Picker {} }

pub type State { selected: Size = 0, draft: Draft? = none }

pub fn State.new() -> State { State {} }

pub fn show(edit state: State, edit document: Document, edit notice: Notice) {
  count = document.plan.forbidden.size
  ui.panel("Values that can't go together", height: :fill, () => {
    if count == 0 { ui.text("No pair is forbidden. Press a to add one.") }
    state.selected = ui.list("forbidden", count, state.selected, at => {
      ui.text(document.plan.describe(document.plan.forbidden.key_at(at)))
    })
  })

  if ui.is_pressed(:char('a'), help: "add") {
    if document.plan.settings.count(setting => not setting.values.is_empty()) < 2 {
      notice = :refused("A pair needs two settings that have values. Press 1 to add them.")
    } else {
      state.draft = Draft {}
    }
  }

  if count > 0 and ui.is_pressed(:char('d'), help: "delete") {
    pair = document.plan.forbidden.key_at(state.selected)
    document.change((edit plan) => plan.allow(pair))
    notice = :done("{document.plan.describe(pair)} is allowed again.")
  }

  show_draft(edit state, edit document, edit notice)
}

fn show_draft(edit state: State, edit document: Document, edit notice: Notice) {
  var draft = state.draft else return
  values = document.plan.rules().values().filter(value => draft.first?.setting != value.setting)
  title = if draft.first is some(first) {
    "Forbid {document.plan.label(first)} with"
  } else {
    "Forbid"
  }

  choices = values.map(value => Choice {
    prefix: "{document.plan.settings[value.setting].name}=",
    name: document.plan.name_of(value),
  })

  match draft.picker.show(title, choices) {
    :open => state.draft = draft
    :canceled => state.draft = none
    :chosen(at) => if draft.first is some(first) {
      pair = Pair.between(first, values[at]) else panic("only other settings' values are offered")
      document.change((edit plan) => plan.forbid(pair))
      state = State { selected: document.plan.forbidden.position(pair) else panic("it was added") }
      notice = :done("{document.plan.describe(pair)} is forbidden.")
    } else {
      state.draft = Draft { first: values[at] }
    }
  }
}
