// What's claimed of a report, one rule at a time.
part of report

// ## Covered and uncovered pairs

pub spec fn is_uncovered(pair: Pair, plan: Plan) -> Bool {
  is_allowed_pair(pair, plan.rules()) and not is_covered(plan.rows, plan.rules(), pair)
}

// The pair is in a row that can be run, or completed to a test that can.
pub spec fn is_in_a_runnable_row(pair: Pair, plan: Plan) -> Bool {
  any row in plan.rows { holds(row, pair) and can_be_completed(row, plan.rules()) }
}

pub spec fn has_fair_uncovered(report: Report, plan: Plan) -> Bool {
  // No pair that's left to test is missing from the list, and no other pair is in it.
  (every pair: Pair { report.uncovered.has(pair) == is_uncovered(pair, plan) })
    // A pair that counts as covered can really be tested by some row, and isn't forbidden.
    and (every pair: Pair {
      if is_allowed_pair(pair, plan.rules()) and not report.uncovered.has(pair) {
        is_in_a_runnable_row(pair, plan)
      }
    })
    and every pair in plan.forbidden { not is_covered(plan.rows, plan.rules(), pair) }
}

// ## Impossible pairs

pub spec fn has_fair_impossible(report: Report, plan: Plan) -> Bool {
  // No test that could be run has a pair that's called impossible, so nobody skips one in error.
  (every pair in report.impossible {
    report.uncovered.has(pair) and not can_be_tested(pair, plan.rules())
  })
    // Unless the search stopped early, no impossible pair is missed.
    and if report.is_fully_searched {
      every pair in report.uncovered {
        report.impossible.has(pair) or can_be_tested(pair, plan.rules())
      }
    }
}

// A table never looks finished while some test could cover a pair that no runnable row holds.
pub proof fn finished_leaves_nothing(plan: Plan, pair: Pair) {
  require is_allowed_pair(pair, plan.rules()) and can_be_tested(pair, plan.rules())

  claim if Report.of(plan) returns report and report.is_finished() {
    is_in_a_runnable_row(pair, plan)
  }
}

// ## The counts

pub spec fn are_the_covered_pairs(all: Set<Pair>, plan: Plan) -> Bool {
  every pair: Pair { all.has(pair) == is_covered(plan.rows, plan.rules(), pair) }
}

pub spec fn are_the_allowed_pairs(all: Set<Pair>, plan: Plan) -> Bool {
  every pair: Pair { all.has(pair) == is_allowed_pair(pair, plan.rules()) }
}

pub spec fn has_fair_counts(report: Report, plan: Plan) -> Bool {
  // The count is the size of the set of covered pairs, so one that several rows hold counts once.
  (every covered: Set<Pair> {
    if are_the_covered_pairs(covered, plan) { report.covered_count == covered.size }
  })
    // The total has each pair of values that isn't forbidden, whatever the rows are.
    and every allowed: Set<Pair> {
      if are_the_allowed_pairs(allowed, plan) {
        report.covered_count + report.uncovered.size == allowed.size
      }
    }
}

pub proof fn summary_is_exact(plan: Plan, covered: Set<Pair>, allowed: Set<Pair>) {
  require are_the_covered_pairs(covered, plan) and are_the_allowed_pairs(allowed, plan)

  claim if Report.of(plan) returns report and report.summary() returns summary {
    counts = "{covered.size} of {allowed.size} pairs covered"
    summary
      == if report.impossible.is_empty() {
        counts
      } else if report.is_fully_searched {
        "{counts}, {report.impossible.size} impossible"
      } else {
        "{counts}, at least {report.impossible.size} impossible"
      }
  }
}

// The two numbers are never equal while a pair is left to test.
pub proof fn full_count_leaves_nothing(plan: Plan, pair: Pair) {
  require is_uncovered(pair, plan)

  claim if Report.of(plan) returns report { report.covered_count < report.pair_count() }
}

// ## The labels of rows that earn no coverage

pub spec fn has_fair_labels(report: Report, plan: Plan) -> Bool {
  report.rows.size == plan.rows.size
    and every at, row in report.rows { is_fair_label(row.status, plan.rows[at], plan.rules()) }
}

pub spec fn is_fair_label(status: Status, row: Row, rules: Rules) -> Bool {
  // Just the rows that have such a label earn nothing.
  (status is :no_coverage(_)) == (Verdict.of(row, rules) is not :runnable)
    // Every row that can't be run has one.
    and (status is :no_coverage(_) or can_be_completed(row, rules))
    // Each row that has a forbidden pair is flagged, and no other.
    and (status is :no_coverage(:forbidden(_))) == not is_allowed(row, rules.forbidden)
    // No way to fill the blanks of a dead end gives a test that could be run.
    and (if status is :no_coverage(:dead_end) { not can_be_completed(row, rules) })
    // A whole test is never left unchecked.
    and if status is :no_coverage(:not_checked) { not is_whole_test(row, rules) }
}

// ## A row's own pairs, and redundant rows

pub spec fn has_fair_redundancy(report: Report, plan: Plan) -> Bool {
  report.rows.size == plan.rows.size and every at, row in report.rows {
    are_the_own_pairs(row.own_pairs, plan, at)
      and if row.status is :redundant { can_be_deleted(plan, at) }
  }
}

// They're exactly those that deleting the row would lose.
pub spec fn are_the_own_pairs(own: Set<Pair>, plan: Plan, at: Int) -> Bool {
  every pair: Pair {
    own.has(pair) == is_lost_without(plan.rows, at, plan.rules(), pair)
  }
}

pub spec fn can_be_deleted(plan: Plan, at: Int) -> Bool {
  0 <= at < plan.rows.size
    // Deleting the row leaves the same pairs covered.
    and (every pair: Pair {
      is_covered(without(plan.rows, at), plan.rules(), pair)
        == is_covered(plan.rows, plan.rules(), pair)
    })
    // Nobody is told to delete a record, or a row that could help to track down a failure.
    and plan.results[at] is none
    and every pair: Pair { not (holds(plan.rows[at], pair) and is_suspect(pair, plan)) }
}

// ## Results

pub spec fn has_fair_findings(report: Report, plan: Plan) -> Bool {
  (every pair: Pair { report.findings.passed.has(pair) == is_passed(pair, plan) })
    and (every pair: Pair { report.findings.suspects.has(pair) == is_suspect(pair, plan) })
    and are_the_failures(report.findings.failures, plan)
}
