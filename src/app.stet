// The state of the whole interface.
import ./document { Document }
import ./notice { Notice }
import ./plan { Plan }
import ./values_screen

pub data App { document: Document, notice: Notice = :quiet, values: values_screen.State }

pub fn App.new(take plan: Plan) -> App {
  App { document: Document.new(plan), values: values_screen.State.new() }
}
