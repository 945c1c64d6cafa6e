// What the screen and the export say about a plan.
import ./coverage { Coverage, is_covered, is_lost_without, without }
import ./findings { Findings, are_the_failures, are_the_verdicts, is_passed, is_suspect }
import ./pairs { Pair, holds, is_allowed }
import ./plan { Plan, exists_in }
import ./rules {
  OutOfSteps, Rules, Search, can_be_completed, can_be_tested, is_allowed_pair, is_whole_test,
}
import ./verdict { Reason, Verdict, is_fair_verdict }

part proofs/report

// A report is made after every edit, so the search for impossible pairs may take only a small part
// of a second.
const max_steps = 3_000_000

pub type Status =
  | no_coverage(Reason)
  | no_pairs  // It has fewer than two values.
  | needed
  // The rest have no pairs of their own.
  | record         // It has a result.
  | holds_suspect  // It has none, but holds a suspect pair.
  | redundant

pub data RowReport { status: Status, own_pairs: Set<Pair> }

pub data Report {
  rows: List<RowReport>,
  covered_count: Size,
  uncovered: Set<Pair>,
  // The uncovered pairs that aren't forbidden, but that no whole test can hold.
  impossible: Set<Pair>,
  // If this is false, the search ran out of steps, and may have missed impossible pairs.
  is_fully_searched: Bool,
  findings: Findings,
}

pub spec fn are_the_covered_pairs(all: Set<Pair>, plan: Plan) -> Bool {
  every pair: Pair { all.has(pair) == is_covered(plan.rows, plan.rules(), pair) }
}

pub spec fn are_the_allowed_pairs(all: Set<Pair>, plan: Plan) -> Bool {
  every pair: Pair { all.has(pair) == is_allowed_pair(pair, plan.rules()) }
}

pub spec fn is_uncovered(pair: Pair, plan: Plan) -> Bool {
  is_allowed_pair(pair, plan.rules()) and not is_covered(plan.rows, plan.rules(), pair)
}

pub fn Report.of(plan: Plan) -> Report {
  claim result.rows.size == plan.rows.size

  // A pair that counts as covered is in a row that can be run, or completed to a test that can.
  claim every pair: Pair {
    if is_allowed_pair(pair, plan.rules()) and not result.uncovered.has(pair) {
      any row in plan.rows { holds(row, pair) and can_be_completed(row, plan.rules()) }
    }
  }

  claim every pair in plan.forbidden { not is_covered(plan.rows, plan.rules(), pair) }

  // Deleting a row that's called redundant leaves the same pairs covered.
  claim every at, row in result.rows {
    if row.status is :redundant {
      every pair: Pair {
        is_covered(without(plan.rows, at), plan.rules(), pair)
          == is_covered(plan.rows, plan.rules(), pair)
      }
    }
  }

  // Nobody is told to delete a record, or a row that could help to track down a failure.
  claim every at, row in result.rows {
    if row.status is :redundant {
      plan.results[at] is none
        and every pair: Pair { not (holds(plan.rows[at], pair) and is_suspect(pair, plan)) }
    }
  }

  claim every pair: Pair { result.findings.passed.has(pair) == is_passed(pair, plan) }
  claim every pair: Pair { result.findings.suspects.has(pair) == is_suspect(pair, plan) }
  claim are_the_failures(result.findings.failures, plan)

  // A row's own pairs are exactly those that deleting it would lose.
  claim every at, row in result.rows {
    every pair: Pair {
      row.own_pairs.has(pair) == is_lost_without(plan.rows, at, plan.rules(), pair)
    }
  }

  // Each row that has a forbidden pair is flagged, and no other.
  claim every at, row in result.rows {
    (row.status is :no_coverage(:forbidden(_))) == not is_allowed(plan.rows[at], plan.forbidden)
  }

  // No pair that's left to test is missing from the list, and no other pair is in it.
  claim every pair: Pair { result.uncovered.has(pair) == is_uncovered(pair, plan) }

  // No test that could be run has a pair that's called impossible, so nobody skips one in error.
  claim every pair in result.impossible {
    result.uncovered.has(pair) and not can_be_tested(pair, plan.rules())
  }

  // No way to fill the blanks of a row that's called a dead end gives a test that could be run.
  claim every at, row in result.rows {
    if row.status is :no_coverage(:dead_end) { not can_be_completed(plan.rows[at], plan.rules()) }
  }

  // Every row that can't be run has a label that says so, or says that it wasn't checked.
  claim every at, row in result.rows {
    row.status is :no_coverage(_) or can_be_completed(plan.rows[at], plan.rules())
  }

  // Just the rows that have such a label earn nothing.
  claim every at, row in result.rows {
    (row.status is :no_coverage(_)) == (Verdict.of(plan.rows[at], plan.rules()) is not :runnable)
  }

  // A whole test is never left unchecked.
  claim every at, row in result.rows {
    if row.status is :no_coverage(:not_checked) { not is_whole_test(plan.rows[at], plan.rules()) }
  }

  // Unless the search stopped early, no impossible pair is missed.
  claim if result.is_fully_searched {
    every pair in result.uncovered {
      result.impossible.has(pair) or can_be_tested(pair, plan.rules())
    }
  }

  // The count is the size of the set of covered pairs, so one that several rows hold counts once.
  claim every covered: Set<Pair> {
    if are_the_covered_pairs(covered, plan) { result.covered_count == covered.size }
  }

  // The total has each pair of values that isn't forbidden, whatever the rows are.
  claim every allowed: Set<Pair> {
    if are_the_allowed_pairs(allowed, plan) {
      result.covered_count + result.uncovered.size == allowed.size
    }
  }

  current = plan.rules()
  measured = coverage.measure(plan.rows, current)
  uncovered = measured.uncovered(current)
  obstacles = find_obstacles(uncovered, current)
  found = Findings.of(plan, measured.verdicts)
  rows = List.filled_by(plan.rows.size, at => RowReport {
    status: status_of(plan, at, measured, found),
    own_pairs: measured.only_in[at],
  })

  proof runnable_rows_can_be_completed(plan, measured.verdicts)
  proof covered_pairs_can_be_run(plan, measured.verdicts)
  proof counts_are_exact(plan, measured.covered, uncovered)
  Report {
    rows,
    covered_count: measured.covered.size,
    uncovered,
    impossible: obstacles.impossible,
    is_fully_searched: obstacles.is_fully_searched,
    findings: found,
  }
}

pub fn Report.pair_count(self) -> Size { @covered_count + @uncovered.size }

pub fn Report.summary(self) -> Text {
  counts = "{@covered_count} of {@pair_count()} pairs covered"
  if @impossible.is_empty() { return counts }
  if @is_fully_searched {
    "{counts}, {@impossible.size} impossible"
  } else {
    "{counts}, at least {@impossible.size} impossible"
  }
}

// No test could add to the coverage.
pub fn Report.is_finished(self) -> Bool { @uncovered.all(pair => @impossible.has(pair)) }

pub proof fn summary_is_exact(plan: Plan, covered: Set<Pair>, allowed: Set<Pair>) {
  require are_the_covered_pairs(covered, plan) and are_the_allowed_pairs(allowed, plan)

  claim if Report.of(plan) returns report and report.summary() returns summary {
    counts = "{covered.size} of {allowed.size} pairs covered"
    summary
      == if report.impossible.is_empty() {
        counts
      } else if report.is_fully_searched {
        "{counts}, {report.impossible.size} impossible"
      } else {
        "{counts}, at least {report.impossible.size} impossible"
      }
  }
}

// A table never looks finished while some test could cover a pair that no runnable row holds.
pub proof fn finished_leaves_nothing(plan: Plan, pair: Pair) {
  require is_allowed_pair(pair, plan.rules()) and can_be_tested(pair, plan.rules())

  claim if Report.of(plan) returns report and report.is_finished() {
    any row in plan.rows { holds(row, pair) and can_be_completed(row, plan.rules()) }
  }
}

// The two numbers are never equal while a pair is left to test.
pub proof fn full_count_leaves_nothing(plan: Plan, pair: Pair) {
  require is_uncovered(pair, plan)

  claim if Report.of(plan) returns report { report.covered_count < report.pair_count() }
}

fn status_of(plan: Plan, at: Size, measured: Coverage, found: Findings) -> Status {
  row = plan.rows[at]
  match measured.verdicts[at] {
    :no_coverage(reason) => :no_coverage(reason)
    :runnable if row.count(cell => cell is not :blank) < 2 => :no_pairs
    :runnable if not measured.is_redundant(at) => :needed
    :runnable if plan.results[at] is not none => :record
    :runnable if pairs.has_any_pair(row, found.suspects) => :holds_suspect
    :runnable => :redundant
  }
}

type Obstacles { impossible: Set<Pair> = Set(), is_fully_searched: Bool = true }

fn find_obstacles(uncovered: Set<Pair>, current: Rules) -> Obstacles {
  claim every pair in result.impossible { uncovered.has(pair) and not can_be_tested(pair, current) }
  claim if result.is_fully_searched {
    every pair in uncovered {
      if is_allowed_pair(pair, current) {
        result.impossible.has(pair) or can_be_tested(pair, current)
      }
    }
  }

  var found = Obstacles {}, search = Search.new(current, max_steps)
  {
    for pair in uncovered {
      if not search.can_complete([pair.first, pair.second]) { found.impossible.add(pair) }
    }
  } catch OutOfSteps(_) {
    found.is_fully_searched = false
  }

  found
}
