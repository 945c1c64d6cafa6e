// What the tests' results say about the pairs: which have passed, and which may cause a failure.
import ./coverage { earns }
import ./pairs { Pair, holds }
import ./plan { Plan, Result }
import ./verdict { Verdict }

part proofs/findings

// Some row that earns the pair has this result.
pub spec fn has_result(pair: Pair, given: Result, plan: Plan) -> Bool {
  opaque

  any at, row in plan.rows { plan.results[at] == given and earns(row, plan.rules(), pair) }
}

pub spec fn is_passed(pair: Pair, plan: Plan) -> Bool { has_result(pair, :passed, plan) }

pub spec fn is_suspect(pair: Pair, plan: Plan) -> Bool {
  has_result(pair, :failed, plan) and not is_passed(pair, plan)
}

pub spec fn are_the_verdicts(verdicts: [Verdict], plan: Plan) -> Bool {
  verdicts.size == plan.rows.size
    and every at, row in plan.rows { verdicts[at] == Verdict.of(row, plan.rules()) }
}

// What a failed row has to say about the cause.
pub type Clue = suspects | no_suspects | no_coverage

pub data Failure { row: Size, clue: Clue }

// The row failed, and the clue is true of it.
pub spec fn is_fair_failure(failure: Failure, plan: Plan) -> Bool {
  failure.row < plan.rows.size
    and plan.results[failure.row] is some(:failed)
    and (failure.clue is :no_coverage)
      == (Verdict.of(plan.rows[failure.row], plan.rules()) is not :runnable)
    and (failure.clue is :suspects) == any pair: Pair {
      is_suspect(pair, plan) and earns(plan.rows[failure.row], plan.rules(), pair)
    }
}

pub spec fn are_the_failures(failures: [Failure], plan: Plan) -> Bool {
  (every failure in failures { is_fair_failure(failure, plan) })
    and every at, given in plan.results {
      given is not some(:failed) or any failure in failures { failure.row == at }
    }
}

pub data Findings {
  passed: Set<Pair>,
  // Those that the most failed rows earn come first. Ties are in the order of the uncovered pairs.
  suspects: Set<Pair>,
  // One for each failed row, in order.
  failures: List<Failure>,
}

pub fn Findings.of(plan: Plan, verdicts: [Verdict]) -> Findings {
  proved require are_the_verdicts(verdicts, plan)

  claim every pair: Pair { result.passed.has(pair) == is_passed(pair, plan) }
  claim every pair: Pair { result.suspects.has(pair) == is_suspect(pair, plan) }
  claim are_the_failures(result.failures, plan)

  // No pair is passed unless a row that's marked as passed has both of its values.
  claim every pair in result.passed {
    any at, row in plan.rows { plan.results[at] is some(:passed) and holds(row, pair) }
  }

  passed = passed_pairs(plan, verdicts)
  suspects = ranked(count_failures(plan, verdicts, passed))
  Findings { passed, failures: list_failures(plan, verdicts, suspects), suspects }
}

// Returns the failed rows that earn this suspect pair.
pub fn Findings.rows_that_blame(self, pair: Pair, plan: Plan) -> List<Size> {
  claim if are_the_failures(@failures, plan) and is_suspect(pair, plan) {
    every at in 0..plan.rows.size {
      result.has(at)
        == (plan.results[at] is some(:failed) and earns(plan.rows[at], plan.rules(), pair))
    }
  }

  @failures
    .filter(failure => failure.clue is :suspects and pairs.has_pair(plan.rows[failure.row], pair))
    .map(failure => failure.row)
}

// No failure drops out of sight. It's named by itself, or else it earns some suspect pair, and then
// `rows_that_blame` claims to name it.
pub proof fn every_failure_is_named(found: Findings, plan: Plan, at: Size) {
  require are_the_failures(found.failures, plan)
  require every pair: Pair { found.suspects.has(pair) == is_suspect(pair, plan) }
  require at < plan.rows.size and plan.results[at] is some(:failed)

  claim if Verdict.of(plan.rows[at], plan.rules()) returns _ {
    (any failure in found.failures { failure.row == at and failure.clue is not :suspects })
      or any pair in found.suspects { earns(plan.rows[at], plan.rules(), pair) }
  }
}

fn passed_pairs(plan: Plan, verdicts: [Verdict]) -> Set<Pair> {
  proved require are_the_verdicts(verdicts, plan)

  claim every pair: Pair { result.has(pair) == is_passed(pair, plan) }

  var passed = Set<Pair>()
  for at, row in plan.rows {
    invariant every pair: Pair {
      passed.has(pair) == is_earned_before(at, pair, :passed, plan, verdicts)
    }

    if plan.results[at] is some(:passed) { passed.extend(coverage.earned_by(row, verdicts[at])) }
  }

  passed
}

// Says how many failed rows earn each pair that hasn't passed, if any do.
fn count_failures(plan: Plan, verdicts: [Verdict], passed: Set<Pair>) -> Map<Pair, Int> {
  proved require are_the_verdicts(verdicts, plan)

  claim every pair: Pair {
    result.has(pair) == (has_result(pair, :failed, plan) and not passed.has(pair))
  }

  var counts = Map<Pair, Int>()
  for at, row in plan.rows {
    invariant every pair: Pair {
      counts.has(pair)
        == (is_earned_before(at, pair, :failed, plan, verdicts) and not passed.has(pair))
    }

    if plan.results[at] is not some(:failed) { continue }
    earned = coverage.earned_by(row, verdicts[at])
    spec before = counts
    for done, pair in earned {
      invariant every other: Pair {
        counts.has(other)
          == (before.has(other) or (earned[..done].has(other) and not passed.has(other)))
      }

      if not passed.has(pair) { counts.increment(pair) }
    }
  }

  counts
}

fn ranked(counts: Map<Pair, Int>) -> Set<Pair> {
  claim every pair: Pair { result.has(pair) == counts.has(pair) }

  var entries = counts.entry_list()
  entries.sort_by(entry => (-entry.value, entry.key.position()))
  Set.of(entries.map(entry => entry.key))
}

fn list_failures(plan: Plan, verdicts: [Verdict], suspects: Set<Pair>) -> List<Failure> {
  proved require are_the_verdicts(verdicts, plan)
  proved require every pair: Pair { suspects.has(pair) == is_suspect(pair, plan) }

  claim are_the_failures(result, plan)

  var failures = List<Failure>()
  for at, row in plan.rows {
    if plan.results[at] is not some(:failed) { continue }
    clue: Clue = if verdicts[at] is not :runnable {
      :no_coverage
    } else if pairs.has_any_pair(row, suspects) {
      :suspects
    } else {
      :no_suspects
    }

    failures.push(Failure { row: at, clue })
  }

  failures
}
