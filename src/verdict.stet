// Whether a row could be run, which decides whether it earns coverage.
import ./pairs { Pair, Row, Value, holds_value, is_allowed }
import ./rules {
  OutOfSteps, Rules, Search, can_be_completed, is_complete, is_partial_row, is_whole_test,
}

part proofs/verdict

// Each row has this many to itself. If rows shared a limit, deleting one could change what another
// earns. README.md says what it comes to in time.
const max_steps = 300_000

pub type Verdict =
  | runnable  // It's a whole test, or can be completed to one.
  | no_coverage(Reason)

// Why a row earns no coverage.
pub type Reason =
  | forbidden(Pair)
  | dead_end     // Its blanks can't be filled without a forbidden pair.
  | not_checked  // The search gave up.

// The verdict is true of the row, and a whole test is always runnable.
pub spec fn is_fair_verdict(given: Verdict, row: Row, rules: Rules) -> Bool {
  (given is :no_coverage(:forbidden(_))) == not is_allowed(row, rules.forbidden)
    and (if given is :runnable and is_partial_row(row, rules) { can_be_completed(row, rules) })
    and (if given is :no_coverage(:dead_end) { not can_be_completed(row, rules) })
    and if is_whole_test(row, rules) { given is :runnable }
}

// Coverage is defined by this, which sees no other row.
pub fn Verdict.of(row: Row, rules: Rules) -> Verdict { judge(row, Search.new(rules, max_steps)) }

// This prepares the search just once.
pub fn of_each(rows: [Row], rules: Rules) -> List<Verdict> {
  claim result.size == rows.size
  claim every at, row in rows { result[at] == Verdict.of(row, rules) }
  claim every at, row in rows { is_fair_verdict(result[at], row, rules) }

  unused = Search.new(rules, max_steps)
  rows.map(row => judge(row, unused))
}

fn judge(row: Row, unused: Search) -> Verdict {
  claim is_fair_verdict(result, row, unused.rules)

  rules = unused.rules
  if pairs.forbidden_pair_in(row, rules.forbidden) is some(pair) {
    return :no_coverage(:forbidden(pair))
  }

  if row.size == rules.sizes.size and not rules.has_fillable_blank(row) {
    proof full_rows_are_whole(row, rules)
    return :runnable
  }

  var search = copy unused
  can_complete = search.can_complete(pairs.values_in(row)) catch OutOfSteps(_) {
    return :no_coverage(:not_checked)
  }

  if can_complete { :runnable } else { :no_coverage(:dead_end) }
}
