// Whether a row could be run, which decides whether it earns coverage.
import ./fill
import ./pairs { Pair, Row, is_allowed }
import ./rules { OutOfSteps, Rules, Search, can_be_completed, is_partial_row, is_whole_test }

// Each row has this many to itself. If rows shared a limit, deleting one could change what another
// earns. README.md says what it comes to in time.
const max_steps = 300_000

pub type Verdict =
  | runnable  // It's a whole test, or can be completed to one.
  | forbidden(Pair)
  | dead_end     // Its blanks can't be filled without a forbidden pair.
  | not_checked  // The search gave up.

pub fn Verdict.of(row: Row, rules: Rules) -> Verdict {
  claim (result is :forbidden(_)) == not is_allowed(row, rules.forbidden)
  claim if result is :runnable and is_partial_row(row, rules) { can_be_completed(row, rules) }
  claim if result is :dead_end { not can_be_completed(row, rules) }
  claim if is_whole_test(row, rules) { result is :runnable }

  judge(row, Search.new(rules, max_steps))
}

// This prepares the search just once.
pub fn of_each(rows: [Row], rules: Rules) -> List<Verdict> {
  claim result.size == rows.size
  claim every at, row in rows { result[at] == Verdict.of(row, rules) }

  unused = Search.new(rules, max_steps)
  rows.map(row => judge(row, unused))
}

fn judge(row: Row, unused: Search) -> Verdict {
  rules = unused.rules
  if pairs.forbidden_pair_in(row, rules.forbidden) is some(pair) { return :forbidden(pair) }
  if row.size == rules.sizes.size and not fill.has_fillable_blank(row, rules.sizes) {
    return :runnable
  }

  var search = copy unused
  can_complete = search.can_complete(pairs.values_in(row)) catch OutOfSteps(_) {
    return :not_checked
  }

  if can_complete { :runnable } else { :dead_end }
}
