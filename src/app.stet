// The state of the whole interface.
import ./document { Document }
import ./forbidden_screen
import ./notice { Notice }
import ./plan { Plan }
import ./results_screen
import ./tests_screen
import ./uncovered_screen
import ./values_screen

pub table Screen | key: Char | title: Str {
  values         | '1'       | "Values"
  forbidden      | '2'       | "Forbidden"
  tests          | '3'       | "Tests"
  uncovered      | '4'       | "Uncovered"
  results        | '5'       | "Results"
}

pub data App {
  document: Document,
  screen: Screen,
  notice: Notice = :quiet,
  values: values_screen.State = values_screen.State.new(),
  forbidden: forbidden_screen.State = forbidden_screen.State.new(),
  tests: tests_screen.State = tests_screen.State.new(),
  uncovered: uncovered_screen.State = uncovered_screen.State.new(),
  results: results_screen.State = results_screen.State.new(),
}

pub fn App.new(take plan: Plan) -> App {
  App {
    screen: if plan.settings.is_empty() { :values } else { :tests },
    document: Document.new(plan),
  }
}
