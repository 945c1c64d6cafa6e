// A dialog that chooses one name from a list, which typing narrows.
import unicode
import extra/term_ui as ui
import ./notice { problem_style }

// The prefix is shown in front of the name, and may be typed or left out.
pub data Choice { prefix: Text = "", name: Text, warning: Text = "" }

fn Choice.label(self) -> Text { @prefix + @name }

// `selected` is a position among the choices that match.
pub data Picker { typed: Text = "", selected: Size = 0 }

pub type Outcome = open | canceled | chosen(Size)

// Returns the positions of the choices that contain the text. The closest come first, so that
// typing a whole name always chooses it, even if it's part of another.
fn matching(choices: [Choice], typed: Str) -> List<Size> {
  wanted = unicode.name_key(typed)
  labels = choices.map(choice => unicode.name_key(choice.label()))
  names = choices.map(choice => unicode.name_key(choice.name))
  var found = List<Size>()
  for at, label in labels {
    if label.contains(wanted) { found.push(at) }
  }

  found.sort_by(
    at => (
      labels[at] != wanted,
      names[at] != wanted,
      not names[at].starts_with(wanted),
      not labels[at].starts_with(wanted),
    )
  )
  found
}

pub fn Picker.show(edit self, title: Str, choices: [Choice]) -> Outcome {
  var outcome = Outcome.open
  ui.dialog(title, title, width: :fixed(64), () => {
    before = copy @typed
    is_entered = ui.text_input("filter", edit @typed, placeholder: "Type to narrow the list")
    if @typed != before { @selected = 0 }

    found = matching(choices, @typed)
    height = ui.Length.fixed(min(choices.size, 10))
    @selected = ui.list(
      "choices",
      found.size,
      @selected,
      takes_focus: false,
      height: height,
      at => {
        choice = choices[found[at]]
        ui.row(gap: 2, () => {
          ui.label(choice.label())
          ui.label(choice.warning, style: problem_style, width: :fill)
        })
      },
    )

    hint = if found.is_empty() { "Nothing matches." } else { "Enter chooses, and Esc closes." }
    ui.label(hint, style: ui.theme().muted)
    if is_entered and not found.is_empty() { outcome = :chosen(found[@selected]) }
    if ui.is_pressed(:escape) { outcome = :canceled }
  })

  outcome
}
