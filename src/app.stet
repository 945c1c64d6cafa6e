// The state of the whole interface.
import ./document { Document }
import ./forbidden_screen
import ./notice { Notice }
import ./plan { Plan }
import ./values_screen

pub table Screen | key: Char | title: Str {
  values         | '1'       | "Values"
  forbidden      | '2'       | "Forbidden"
}

pub data App {
  document: Document,
  screen: Screen,
  notice: Notice = :quiet,
  values: values_screen.State = values_screen.State.new(),
  forbidden: forbidden_screen.State = forbidden_screen.State.new(),
}

pub fn App.new(take plan: Plan) -> App { App { screen: :values, document: Document.new(plan) } }
