// Which pairs the rows cover, and which of those depend on a single row.
import ./pairs { Pair, Row, Value, holds, is_allowed }

pub spec fn earns(row: Row, forbidden: Set<Pair>, pair: Pair) -> Bool {
  is_allowed(row, forbidden) and holds(row, pair)
}

pub spec fn is_covered(rows: [Row], forbidden: Set<Pair>, pair: Pair) -> Bool {
  rows.count(row => earns(row, forbidden, pair)) > 0
}

pub spec fn without(rows: [Row], at: Int) -> [Row] {
  if 0 <= at < rows.size { rows[..at] + rows[at + 1..] } else { rows }
}

pub spec fn is_lost_without(rows: [Row], at: Int, forbidden: Set<Pair>, pair: Pair) -> Bool {
  is_covered(rows, forbidden, pair) and not is_covered(without(rows, at), forbidden, pair)
}

pub data Coverage {
  covered: Set<Pair>,
  // For each row, the pairs that no other row covers.
  only_in: List<Set<Pair>>,
}

fn earned_by(row: Row, forbidden: Set<Pair>) -> Set<Pair> {
  claim every pair: Pair { result.has(pair) == earns(row, forbidden, pair) }

  if pairs.forbidden_pair_in(row, forbidden) is not none { return Set() }
  pairs.pairs_among(pairs.values_in(row))
}

pub fn measure(rows: [Row], forbidden: Set<Pair>) -> Coverage {
  // A pair is covered just when a row that has no forbidden pair holds it.
  claim every pair: Pair {
    result.covered.has(pair) == is_covered(rows, forbidden, pair)
  }

  // So a forbidden pair is never counted as tested.
  claim every pair in forbidden { not result.covered.has(pair) }

  // A row's own pairs are exactly those that deleting it would lose.
  claim result.only_in.size == rows.size
  claim every at in 0..rows.size {
    every pair: Pair {
      result.only_in[at].has(pair) == is_lost_without(rows, at, forbidden, pair)
    }
  }

  var covered = Set<Pair>(), repeated = Set<Pair>()
  for at, row in rows {
    invariant every pair: Pair {
      covered.has(pair) == (rows[..at].count(each => earns(each, forbidden, pair)) >= 1)
    }

    invariant every pair: Pair {
      repeated.has(pair) == (rows[..at].count(each => earns(each, forbidden, pair)) >= 2)
    }

    earned = earned_by(row, forbidden)
    repeated.add_all(earned.intersection(covered))
    covered.add_all(earned)
  }

  only_in = rows.map(row => earned_by(row, forbidden).difference(repeated))
  Coverage { covered, only_in }
}

pub fn Coverage.is_redundant(self, at: Size) -> Bool { @only_in[at].is_empty() }

// A row is redundant just when deleting it leaves the same pairs covered.
pub proof fn redundant_rows_can_be_deleted(rows: [Row], forbidden: Set<Pair>, at: Size) {
  require at < rows.size

  claim measure(rows, forbidden).is_redundant(at) == every pair: Pair {
    is_covered(without(rows, at), forbidden, pair) == is_covered(rows, forbidden, pair)
  }
}

// Returns the pairs of these values that aren't forbidden and aren't covered yet.
pub fn Coverage.uncovered(self, values: [Value], forbidden: Set<Pair>) -> Set<Pair> {
  claim every pair: Pair {
    result.has(pair)
      == (values.has(pair.first)
        and values.has(pair.second)
        and not forbidden.has(pair)
        and not @covered.has(pair))
  }

  pairs.pairs_among(values).filter(pair => not forbidden.has(pair) and not @covered.has(pair))
}
