// Fills a row's blank cells greedily, with the values that cover the most new pairs.
import ./pairs { Cell, Pair, Row, Value, holds, holds_value, is_allowed }
import ./rules {
  Rules, Search, can_be_completed, holds_all, is_complete, is_whole_test, keeps_values,
}

// Under a second of searching.
const max_steps = 50_000_000

pub type Refusal =
  | forbidden(Pair)  // The row already has this pair.
  | dead_end         // Every way to fill it has a forbidden pair.

// Only blank cells have changed, each to one of its setting's values, and none is marked as typed.
pub spec fn only_fills_blanks(before: [Cell], after: [Cell], sizes: [Size]) -> Bool {
  after.size == before.size and before.size == sizes.size and every at in 0..before.size {
    after[at] == before[at] or (before[at] is :blank and after[at] is :filled(n) and n < sizes[at])
  }
}

// Some way to fill the row's blanks gives a whole test that has this pair.
pub spec fn can_gain(row: [Cell], pair: Pair, rules: Rules) -> Bool {
  any whole: Row {
    is_whole_test(whole, rules) and keeps_values(row, whole) and holds(whole, pair)
  }
}

// Returns the row with its blanks filled. If any way to fill it covers one of the `wanted` pairs,
// this one does.
pub fn complete(row: Row, rules: Rules, wanted: Set<Pair>) -> Row {
  require row.size == rules.sizes.size

  claim if succeeds { only_fills_blanks(row, result, rules.sizes) }
  claim if succeeds {
    is_allowed(result, rules.forbidden) and is_complete(result, rules.sizes)
  }

  claim if fails Refusal(_) { not can_be_completed(row, rules) }
  claim if succeeds and (any pair in wanted { can_gain(row, pair, rules) }) {
    any pair in wanted { holds(result, pair) }
  }

  if pairs.forbidden_pair_in(row, rules.forbidden) is some(pair) { fail Refusal.forbidden(pair) }
  var search = Search.new(rules, max_steps)
  if not search.can_complete(pairs.values_in(row)) { fail Refusal.dead_end }

  filled = fill_greedily(row, rules, wanted, edit search)
  if wanted.any(pair => pairs.has_pair(filled, pair)) { return filled }

  // The greedy choices were drawn to pairs that can't be had, so start from one that can.
  for pair in wanted {
    invariant identical(search.rules, rules)
    invariant every tried in wanted { _rest.has(tried) or not can_gain(row, tried, rules) }

    if with_values(row, [pair.first, pair.second], rules, edit search) is some(seeded) {
      return fill_greedily(seeded, rules, wanted, edit search)
    }
  }

  filled
}

type Candidate {
  value: Value,
  // How many wanted pairs it makes with the values that the row has.
  gain: Int,
  // How many wanted pairs it's in, less those with a cell that was just filled. This breaks ties.
  prospects: Int,
}

// The row has to be one that can be completed. Each choice keeps it so, and none is taken back.
fn fill_greedily(row: Row, rules: Rules, wanted: Set<Pair>, edit search: Search) -> Row {
  proved require row.size == rules.sizes.size and is_allowed(row, rules.forbidden)
  proved require identical(search.rules, rules)

  claim identical(search.rules, old search.rules)
  claim if succeeds { only_fills_blanks(row, result, rules.sizes) }
  claim if succeeds {
    is_allowed(result, rules.forbidden) and is_complete(result, rules.sizes)
  }

  var filled = copy row, candidates = candidates_for(row, rules, wanted)
  while rules.has_fillable_blank(filled) {
    // The scores only order the candidates, so no change to them can break this.
    invariant only_fills_blanks(row, filled, rules.sizes) and is_allowed(filled, rules.forbidden)

    best = candidates.find_max_by(candidate => (candidate.gain, candidate.prospects))
      else panic("a row that can be completed has a value that fits")
    value = candidates.remove(best).value
    filled = with_values(filled, [value], rules, edit search) else continue
    candidates.retain(candidate => candidate.value.setting != value.setting)
    add_gains(edit candidates, value, wanted)
    drop_prospects(edit candidates, rules.values_of(value.setting), wanted)
  }

  filled
}

fn candidates_for(row: Row, rules: Rules, wanted: Set<Pair>) -> List<Candidate> {
  var prospects = rules.sizes.map(size => List.filled(size, 0))
  for pair in wanted {
    for value in [pair.first, pair.second] { prospects[value.setting][value.index] += 1 }
  }

  var candidates = rules.values()
    .filter(value => row[value.setting] is :blank)
    .map(value => Candidate { value, gain: 0, prospects: prospects[value.setting][value.index] })
  for value in pairs.values_in(row) { add_gains(edit candidates, value, wanted) }
  candidates
}

fn add_gains(edit candidates: [Candidate], chosen: Value, wanted: Set<Pair>) {
  for edit candidate in candidates {
    if pairs.has_both(wanted, candidate.value, chosen) { candidate.gain += 1 }
  }
}

fn drop_prospects(edit candidates: [Candidate], settled: [Value], wanted: Set<Pair>) {
  for edit candidate in candidates {
    candidate.prospects -= settled.count(value => pairs.has_both(wanted, candidate.value, value))
  }
}

// Returns the row with these values in it. Returns none if another value is in the way, or if they
// make a forbidden pair or a dead end.
fn with_values(row: Row, values: [Value], rules: Rules, edit search: Search) -> Row? {
  proved require row.size == rules.sizes.size and identical(search.rules, rules)

  claim identical(search.rules, rules)
  claim if succeeds and result is some(next) {
    only_fills_blanks(row, next, rules.sizes)
      and is_allowed(next, rules.forbidden)
      and holds_all(next, values)
  }

  claim if succeeds and result is none {
    every whole: Row {
      not (is_whole_test(whole, rules) and keeps_values(row, whole) and holds_all(whole, values))
    }
  }

  var next = copy row
  for at, value in values {
    invariant every held: Value {
      holds_value(next, held) == (holds_value(row, held) or values[..at].has(held))
    }

    if pairs.value_at(next, value.setting) == value { continue }
    if next[value.setting] is not :blank or value.index >= rules.sizes[value.setting] {
      return none
    }

    next[value.setting] = :filled(value.index)
  }

  if pairs.forbidden_pair_in(next, rules.forbidden) is not none { return none }
  if search.can_complete(pairs.values_in(next)) { next } else { none }
}
