// The plan that's being edited, with its report and its history for undo.
import ./plan { Plan }
import ./report { Report }

// The parts are Frozen because the screen's loop copies its state at every key.
pub type Document {
  pub readonly plan: Frozen<Plan>,
  pub readonly report: Frozen<Report>,
  // This is 0 for the plan that was loaded, and goes up at every change, undo and redo.
  pub readonly revision: Int = 0,
  past: List<Frozen<Plan>> = [],
  future: List<Frozen<Plan>> = [],
}
  // The report is never out of date.
  claim identical(@report.value, Report.of(@plan.value))

  // Saving goes by the revision, so no plan may come under a number that another one had.
  claim every method {
    @revision > old @revision or (@revision == old @revision and identical(@plan, old @plan))
  }

pub fn Document.new(take plan: Plan) -> Document {
  claim identical(result.plan.value, plan) and result.past.is_empty() and result.future.is_empty()

  Document { report: Frozen.of(Report.of(plan)), plan: Frozen.of(plan) }
}

// Makes one step for undo. A change that fails, or that makes no difference, leaves no trace.
// Returns whether it made a difference.
pub fn Document.change<E>(edit self, make_change: fn(edit Plan) fails E) -> ignorable Bool {
  claim if succeeds { result == (@plan.value != old @plan.value) }
  claim if fails { identical(self, old self) }
  claim if @plan.value == old @plan.value {
    identical(self, old self)
  } else {
    identical(@past, old @past + [old @plan]) and @future.is_empty()
  }

  var next = copy @plan.value
  make_change(edit next)
  if next == @plan.value { return false }
  @past.push(@plan)
  @future.clear()
  @show(Frozen.of(next))
  true
}

// Both have the same plans in their history, and `later` shows the next one.
spec fn is_one_step_after(later: Document, earlier: Document) -> Bool {
  identical(later.past, earlier.past + [earlier.plan])
    and identical(earlier.future, later.future + [later.plan])
}

// Returns false if there's nothing to undo.
pub fn Document.undo(edit self) -> Bool {
  claim result == not (old @past).is_empty()
  claim if result { is_one_step_after(old self, self) } else { identical(self, old self) }

  earlier = @past.pop() else return false
  @future.push(@plan)
  @show(earlier)
  true
}

// Returns false if there's nothing to redo.
pub fn Document.redo(edit self) -> Bool {
  claim result == not (old @future).is_empty()
  claim if result { is_one_step_after(self, old self) } else { identical(self, old self) }

  later = @future.pop() else return false
  @past.push(@plan)
  @show(later)
  true
}

// After a panic, term_ui puts back the document from before that key, with its older revision. Its
// next change would then reuse a number, so this moves it past the highest that has been used.
pub fn Document.skip_past(edit self, used_revision: Int) {
  claim identical(self, Document { ..old self, revision: @revision })
  claim if old @revision < used_revision {
    @revision > used_revision
  } else {
    @revision == old @revision
  }

  if @revision < used_revision { @revision = used_revision + 1 }
}

fn Document.show(edit self, take plan: Frozen<Plan>) {
  @report = Frozen.of(Report.of(plan.value))
  @plan = plan
  @revision += 1
}

// Whatever a change does, undo brings back the very plan that was there, and redo the one that the
// change made. This exists to be proved, and is never called.
pub fn any_change_can_be_taken_back(take document: Document, changed: Plan) -> ProofOnly<Bool> {
  require changed != document.plan.value

  claim result

  before = copy document.plan
  document.change((edit plan) => plan = changed)
  made = copy document.plan
  can_undo = document.undo()
  undone = copy document.plan
  can_redo = document.redo()
  proof_only(
    identical(made.value, changed)
      and can_undo
      and identical(undone, before)
      and can_redo
      and identical(document.plan, made)
  )
}
