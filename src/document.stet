// The plan that's being edited, with its report and its history for undo.
import ./plan { Plan }
import ./report { Report }

// The parts are Frozen because the screen's loop copies its state at every key.
pub type Document {
  pub readonly plan: Frozen<Plan>,
  pub readonly report: Frozen<Report>,
  // This goes up whenever the plan changes.
  pub readonly revision: Int = 0,
  past: List<Frozen<Plan>> = [],
  future: List<Frozen<Plan>> = [],
}
  // The report is never out of date.
  claim identical(@report.value, Report.of(@plan.value))

pub fn Document.new(take plan: Plan) -> Document {
  Document { report: Frozen.of(Report.of(plan)), plan: Frozen.of(plan) }
}

// Makes one step for undo. A change that fails, or that makes no difference, leaves no trace.
pub fn Document.change<E>(edit self, make_change: fn(edit Plan) fails E) {
  var next = copy @plan.value
  make_change(edit next)
  if next == @plan.value { return }
  @past.push(@plan)
  @future.clear()
  @show(Frozen.of(next))
}

// Returns false if there's nothing to undo.
pub fn Document.undo(edit self) -> Bool {
  earlier = @past.pop() else return false
  @future.push(@plan)
  @show(earlier)
  true
}

// Returns false if there's nothing to redo.
pub fn Document.redo(edit self) -> Bool {
  later = @future.pop() else return false
  @past.push(@plan)
  @show(later)
  true
}

fn Document.show(edit self, take plan: Frozen<Plan>) {
  @report = Frozen.of(Report.of(plan.value))
  @plan = plan
  @revision += 1
}
