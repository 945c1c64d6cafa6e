// Which pairs the rows cover, and which of those depend on a single row.
import ./pairs { Pair, Row, holds }
import ./rules { Rules, is_allowed_pair }
import ./verdict { Verdict, is_fair_verdict }

pub spec fn earns(row: Row, rules: Rules, pair: Pair) -> Bool {
  Verdict.of(row, rules) is :runnable and holds(row, pair)
}

pub spec fn is_covered(rows: [Row], rules: Rules, pair: Pair) -> Bool {
  rows.count(row => earns(row, rules, pair)) > 0
}

pub spec fn without(rows: [Row], at: Int) -> [Row] {
  if 0 <= at < rows.size { rows[..at] + rows[at + 1..] } else { rows }
}

pub spec fn is_lost_without(rows: [Row], at: Int, rules: Rules, pair: Pair) -> Bool {
  is_covered(rows, rules, pair) and not is_covered(without(rows, at), rules, pair)
}

pub data Coverage {
  verdicts: List<Verdict>,
  covered: Set<Pair>,
  // For each row, the pairs that no other row covers.
  only_in: List<Set<Pair>>,
}

pub fn earned_by(row: Row, verdict: Verdict) -> List<Pair> {
  claim every pair: Pair {
    result.has(pair) == (verdict is :runnable and holds(row, pair))
  }

  if verdict is not :runnable { return [] }
  pairs.pairs_among(pairs.values_in(row))
}

pub fn measure(rows: [Row], rules: Rules) -> Coverage {
  claim result.verdicts.size == rows.size
  claim every at, row in rows { result.verdicts[at] == Verdict.of(row, rules) }
  claim every at, row in rows { is_fair_verdict(result.verdicts[at], row, rules) }

  // A pair is covered just when a row that's known to be runnable holds it.
  claim every pair: Pair { result.covered.has(pair) == is_covered(rows, rules, pair) }

  // So a forbidden pair is never counted as tested.
  claim every pair in rules.forbidden { not result.covered.has(pair) }

  // A row's own pairs are exactly those that deleting it would lose.
  claim result.only_in.size == rows.size
  claim every at in 0..rows.size {
    every pair: Pair {
      result.only_in[at].has(pair) == is_lost_without(rows, at, rules, pair)
    }
  }

  verdicts = verdict.of_each(rows, rules)
  var covered = Set<Pair>(), repeated = Set<Pair>()
  for at, row in rows {
    invariant every pair: Pair {
      covered.has(pair) == (rows[..at].count(each => earns(each, rules, pair)) >= 1)
    }

    invariant every pair: Pair {
      repeated.has(pair) == (rows[..at].count(each => earns(each, rules, pair)) >= 2)
    }

    earned = earned_by(row, verdicts[at])
    repeated.extend(earned.filter(pair => covered.has(pair)))
    covered.extend(earned)
  }

  only_in = List.filled_by(rows.size, at => {
    Set.of(earned_by(rows[at], verdicts[at]).filter(pair => not repeated.has(pair)))
  })

  Coverage { verdicts, covered, only_in }
}

pub fn Coverage.is_redundant(self, at: Size) -> Bool { @only_in[at].is_empty() }

// A row is redundant just when deleting it leaves the same pairs covered.
pub proof fn redundant_rows_can_be_deleted(rows: [Row], rules: Rules, at: Size) {
  require at < rows.size

  claim measure(rows, rules).is_redundant(at) == every pair: Pair {
    is_covered(without(rows, at), rules, pair) == is_covered(rows, rules, pair)
  }
}

// Returns the pairs that are allowed and aren't covered yet.
pub fn Coverage.uncovered(self, rules: Rules) -> Set<Pair> {
  claim every pair: Pair {
    result.has(pair) == (is_allowed_pair(pair, rules) and not @covered.has(pair))
  }

  all = pairs.pairs_among(rules.values())
  Set.of(all.filter(pair => not rules.forbidden.has(pair) and not @covered.has(pair)))
}
