// What the screen and the export say about a plan.
import ./coverage { Coverage, is_covered, is_lost_without, without }
import ./findings { Findings, are_the_failures, are_the_verdicts, is_passed, is_suspect }
import ./pairs { Pair, Row, holds, is_allowed }
import ./plan { Plan, exists_in }
import ./rules {
  OutOfSteps, Rules, Search, can_be_completed, can_be_tested, is_allowed_pair, is_whole_test,
}
import ./verdict { Reason, Verdict, is_fair_verdict }

part specs/report, proofs/report

// A report is made after every edit, so the search for impossible pairs may take only a small part
// of a second.
const max_steps = 3_000_000

pub type Status =
  | no_coverage(Reason)
  | no_pairs  // It has fewer than two values.
  | needed
  // The rest have no pairs of their own.
  | record         // It has a result.
  | holds_suspect  // It has none, but holds a suspect pair.
  | redundant

pub data RowReport { status: Status, own_pairs: Set<Pair> }

pub data Report {
  rows: List<RowReport>,
  covered_count: Size,
  uncovered: Set<Pair>,
  // The uncovered pairs that aren't forbidden, but that no whole test can hold.
  impossible: Set<Pair>,
  // If this is false, the search ran out of steps, and may have missed impossible pairs.
  is_fully_searched: Bool,
  findings: Findings,
}

pub fn Report.of(plan: Plan) -> Report {
  // specs/report.stet spells each of these out.
  claim result.rows.size == plan.rows.size
  claim has_fair_uncovered(result, plan)
  claim has_fair_impossible(result, plan)
  claim has_fair_counts(result, plan)
  claim has_fair_labels(result, plan)
  claim has_fair_redundancy(result, plan)
  claim has_fair_findings(result, plan)

  current = plan.rules()
  measured = coverage.measure(plan.rows, current)
  uncovered = measured.uncovered(current)
  obstacles = find_obstacles(uncovered, current)
  found = Findings.of(plan, measured.verdicts)
  rows = List.filled_by(plan.rows.size, at => RowReport {
    status: status_of(plan, at, measured, found),
    own_pairs: measured.only_in[at],
  })

  proof runnable_rows_can_be_completed(plan, measured.verdicts)
  proof covered_pairs_can_be_run(plan, measured.verdicts)
  proof counts_are_exact(plan, measured.covered, uncovered)
  Report {
    rows,
    covered_count: measured.covered.size,
    uncovered,
    impossible: obstacles.impossible,
    is_fully_searched: obstacles.is_fully_searched,
    findings: found,
  }
}

pub fn Report.pair_count(self) -> Size { @covered_count + @uncovered.size }

pub fn Report.summary(self) -> Text {
  counts = "{@covered_count} of {@pair_count()} pairs covered"
  if @impossible.is_empty() { return counts }
  if @is_fully_searched {
    "{counts}, {@impossible.size} impossible"
  } else {
    "{counts}, at least {@impossible.size} impossible"
  }
}

// No test could add to the coverage.
pub fn Report.is_finished(self) -> Bool { @uncovered.all(pair => @impossible.has(pair)) }

fn status_of(plan: Plan, at: Size, measured: Coverage, found: Findings) -> Status {
  proved require at < plan.rows.size and at < measured.only_in.size
  proved require are_the_own_pairs(measured.only_in[at], plan, at)
  proved require every pair: Pair { found.suspects.has(pair) == is_suspect(pair, plan) }

  claim if result is :redundant { can_be_deleted(plan, at) }

  row = plan.rows[at]
  match measured.verdicts[at] {
    :no_coverage(reason) => :no_coverage(reason)
    :runnable if row.count(cell => cell is not :blank) < 2 => :no_pairs
    :runnable if not measured.is_redundant(at) => :needed
    :runnable if plan.results[at] is not none => :record
    :runnable if pairs.has_any_pair(row, found.suspects) => :holds_suspect
    :runnable => :redundant
  }
}

type Obstacles { impossible: Set<Pair> = Set(), is_fully_searched: Bool = true }

fn find_obstacles(uncovered: Set<Pair>, current: Rules) -> Obstacles {
  claim every pair in result.impossible { uncovered.has(pair) and not can_be_tested(pair, current) }
  claim if result.is_fully_searched {
    every pair in uncovered {
      if is_allowed_pair(pair, current) {
        result.impossible.has(pair) or can_be_tested(pair, current)
      }
    }
  }

  var found = Obstacles {}, search = Search.new(current, max_steps)
  {
    for pair in uncovered {
      if not search.can_complete([pair.first, pair.second]) { found.impossible.add(pair) }
    }
  } catch OutOfSteps(_) {
    found.is_fully_searched = false
  }

  found
}
