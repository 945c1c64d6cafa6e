// What the tests' results say about the pairs: which have passed, and which may cause a failure.
import ./coverage { earns }
import ./pairs { Pair, holds }
import ./plan { Plan, Result }
import ./verdict { Verdict }

// Some row that earns the pair has this result.
pub spec fn has_result(pair: Pair, given: Result, plan: Plan) -> Bool {
  any at, row in plan.rows { plan.results[at] == given and earns(row, plan.rules(), pair) }
}

pub spec fn is_passed(pair: Pair, plan: Plan) -> Bool { has_result(pair, :passed, plan) }

pub spec fn is_suspect(pair: Pair, plan: Plan) -> Bool {
  has_result(pair, :failed, plan) and not is_passed(pair, plan)
}

pub spec fn are_the_verdicts(verdicts: [Verdict], plan: Plan) -> Bool {
  verdicts.size == plan.rows.size
    and every at, row in plan.rows { verdicts[at] == Verdict.of(row, plan.rules()) }
}

pub data Findings {
  passed: Set<Pair>,
  // Those that the most failed rows earn come first. Ties are in the order of the uncovered pairs.
  suspects: Set<Pair>,
}

pub fn Findings.of(plan: Plan, verdicts: [Verdict]) -> Findings {
  proved require are_the_verdicts(verdicts, plan)

  claim every pair: Pair { result.passed.has(pair) == is_passed(pair, plan) }
  claim every pair: Pair { result.suspects.has(pair) == is_suspect(pair, plan) }

  var passed = Set<Pair>()
  for at, row in plan.rows {
    if plan.results[at] is some(:passed) { passed.extend(coverage.earned_by(row, verdicts[at])) }
  }

  var ranked = count_failures(plan, verdicts, passed).into_list()
  ranked.sort_by(((pair, count)) => (-count, pair.position()))
  Findings { passed, suspects: Set.of(ranked.map(((pair, _)) => pair)) }
}

// Says how many failed rows earn each pair that hasn't passed, if any do.
fn count_failures(plan: Plan, verdicts: [Verdict], passed: Set<Pair>) -> Map<Pair, Int> {
  proved require are_the_verdicts(verdicts, plan)

  claim every pair: Pair {
    result.has(pair) == (has_result(pair, :failed, plan) and not passed.has(pair))
  }

  var counts = Map<Pair, Int>()
  for at, row in plan.rows {
    if plan.results[at] is not some(:failed) { continue }
    for pair in coverage.earned_by(row, verdicts[at]) {
      if not passed.has(pair) { counts.increment(pair) }
    }
  }

  counts
}
