// What a test may hold, and a search for whether a partial one can be completed.
import ./pairs { Cell, Pair, Row, Value, holds, holds_value, is_allowed }
import ./rivals { Rivals, clashes, lists_every_clash }

part proofs/rules

pub data Rules {
  // How many values each setting has.
  sizes: List<Size>,
  forbidden: Set<Pair>,
}

// The value exists, under settings that have this many values each.
pub spec fn is_in_range(value: Value, sizes: [Size]) -> Bool {
  value.setting < sizes.size and value.index < sizes[value.setting]
}

// A test that could be run: each setting that has values has one of them, and no pair is forbidden.
pub spec fn is_whole_test(row: [Cell], rules: Rules) -> Bool {
  row.size == rules.sizes.size and is_allowed(row, rules.forbidden) and every at in 0..row.size {
    match row[at] {
      :blank => rules.sizes[at] == 0
      :typed(index) | :filled(index) => index < rules.sizes[at]
    }
  }
}

// Each setting that has values has one in the row.
pub spec fn is_complete(row: [Cell], sizes: [Size]) -> Bool {
  row.size == sizes.size and every at in 0..row.size { row[at] is not :blank or sizes[at] == 0 }
}

// `after` has each value that `before` has.
pub spec fn keeps_values(before: [Cell], after: [Cell]) -> Bool {
  every value: Value {
    if holds_value(before, value) { holds_value(after, value) }
  }
}

pub spec fn can_be_completed(row: [Cell], rules: Rules) -> Bool {
  any whole: Row { is_whole_test(whole, rules) and keeps_values(row, whole) }
}

pub spec fn can_be_tested(pair: Pair, rules: Rules) -> Bool {
  any whole: Row { is_whole_test(whole, rules) and holds(whole, pair) }
}

pub spec fn holds_all(row: [Cell], values: [Value]) -> Bool {
  every value in values { holds_value(row, value) }
}

pub spec fn can_hold(values: [Value], rules: Rules) -> Bool {
  any whole: Row { is_whole_test(whole, rules) and holds_all(whole, values) }
}

pub spec fn go_together(values: [Value], forbidden: Set<Pair>) -> Bool {
  every pair in forbidden { not (values.has(pair.first) and values.has(pair.second)) }
}

// The values exist, no setting has two of them, and they make no forbidden pair.
pub spec fn is_partial_test(values: [Value], rules: Rules) -> Bool {
  go_together(values, rules.forbidden) and every a in values {
    is_in_range(a, rules.sizes) and every b in values { a.setting != b.setting or a == b }
  }
}

// The row's values exist, and make no forbidden pair.
pub spec fn is_partial_row(row: [Cell], rules: Rules) -> Bool {
  is_allowed(row, rules.forbidden) and every value: Value {
    if holds_value(row, value) { is_in_range(value, rules.sizes) }
  }
}

// Both values exist, and the pair isn't forbidden. These are the pairs that the tests aim to cover.
pub spec fn is_allowed_pair(pair: Pair, rules: Rules) -> Bool {
  is_in_range(pair.first, rules.sizes)
    and is_in_range(pair.second, rules.sizes)
    and not rules.forbidden.has(pair)
}

pub fn Rules.values_of(self, setting: Size) -> List<Value> {
  List.filled_by(@sizes[setting], index => Value { setting, index })
}

pub fn Rules.values(self) -> List<Value> {
  claim every value: Value { result.has(value) == is_in_range(value, @sizes) }

  var values = List<Value>()
  for setting, size in @sizes {
    for index in 0..size {
      invariant every value: Value {
        values.has(value)
          == ((value.setting < setting and is_in_range(value, @sizes))
            or (value.setting == setting and value.index < index))
      }

      values.push(Value { setting, index })
    }
  }

  values
}

pub fn Rules.forbids(self, a: Value, b: Value) -> Bool { pairs.has_both(@forbidden, a, b) }

pub fn Rules.has_fillable_blank(self, row: Row) -> Bool {
  proved require row.size == @sizes.size

  claim result == not is_complete(row, @sizes)

  for setting, cell in row {
    if cell is :blank and @sizes[setting] > 0 { return true }
  }

  false
}

// Forbidden pairs can pose any graph-coloring problem, so a search that had no limit could freeze
// the screen for years. This says that it stopped without an answer.
pub data OutOfSteps {}

pub type Search {
  pub readonly rules: read Rules,
  // The values of each setting that could be left with none. The other settings have a value that
  // goes with everything, so they needn't be searched.
  at_risk: List<List<Value>>,
  // This is Frozen so that a copy of the search shares it.
  rivals: Frozen<Map<Value, Rivals>>,
  steps_left: Int,
}
  claim every values in @at_risk { is_whole_setting(values, @rules.sizes) }
  claim leaves_out_no_risk(@at_risk, @rules)
  claim lists_every_clash(@rivals.value, @rules.forbidden)

// All of the search's calls share `max_steps`. A step compares two values.
pub fn Search.new(rules: Rules, max_steps: Int) -> Search {
  claim identical(result.rules, rules)

  var restricted = Set<Value>()
  for pair in rules.forbidden { restricted.extend([pair.first, pair.second]) }

  var at_risk = List.filled_by(rules.sizes.size, setting => rules.values_of(setting))
  spec all = at_risk
  at_risk.retain(values => not values.is_empty() and values.all(value => restricted.has(value)))
  prove every value: Value {
    restricted.has(value) or is_free(value.setting, value.index, rules.forbidden)
  }

  prove every setting, size in rules.sizes {
    size == 0
      or at_risk.has(all[setting])
      or any index in 0..size { is_free(setting, index, rules.forbidden) }
  } by {
    if all[setting].find_where(value => not restricted.has(value)) is some(index) {
      prove is_free(setting, index, rules.forbidden)
    }
  }

  Search {
    rules,
    at_risk,
    rivals: Frozen.of(rivals.of_each_value(rules.forbidden)),
    steps_left: max_steps,
  }
}

// Says whether every other setting can be given a value without making a forbidden pair. It doesn't
// look for one among the chosen values, and it skips a setting that has no values.
pub fn Search.can_complete(edit self, chosen: [Value]) -> Bool {
  claim identical(@rules, old @rules)

  // It says no only if no whole test has these values, and yes only if one does.
  claim if succeeds and not result { not can_hold(chosen, @rules) }
  claim if succeeds and result and is_partial_test(chosen, @rules) { can_hold(chosen, @rules) }

  open = @at_risk.filter(values => not chosen.any(value => value.setting == values[0].setting))
  rest = @narrowed(open, chosen)
  proof whole_tests_choose(open, @rules)
  proof solutions_make_tests(@at_risk, open, rest, chosen, @rules)
  @can_choose(rest)
}

// Says whether one value can be chosen from each list.
fn Search.can_choose(edit self, take options: List<List<Value>>) -> Bool {
  claim identical(@rules, old @rules)
  claim if succeeds and not result {
    every row: Row {
      not (is_allowed(row, @rules.forbidden) and chooses_from(row, old options))
    }
  }

  claim if succeeds and result { is_solvable(old options, @rules.forbidden) }

  if options.is_empty() {
    proof solved_by(Picks { values: [] }, options, @rules.forbidden)
  }

  shortest = options.find_min_by(values => values.size) else return true
  values = options.remove(shortest)
  for at, value in values {
    invariant every row: Row {
      if is_allowed(row, @rules.forbidden) and chooses_from(row, options) {
        every tried in values[..at] { not holds_value(row, tried) }
      }
    }

    rest = @narrowed(options, [value])
    proof one_more_pick(old options, shortest, value, rest, @rules.forbidden)

    // No other value could do better than one that rules nothing out.
    if rest == options { return @can_choose(rest) }
    if @can_choose(rest) { return true }
  }

  false
}

// Returns the options that go with all of the chosen values.
fn Search.narrowed(edit self, options: [List<Value>], chosen: [Value]) -> List<List<Value>> {
  claim identical(@rules, old @rules)
  claim if succeeds { is_narrowing(result, options, chosen, @rules.forbidden) }
  claim if succeeds {
    every row: Row {
      if is_allowed(row, @rules.forbidden)
          and holds_all(row, chosen)
          and chooses_from(row, options) {
        chooses_from(row, result)
      }
    }
  }

  @steps_left -= options.sum(values => values.size) * chosen.size
  if @steps_left < 0 { fail OutOfSteps {} }

  var rest = copy options
  for other in chosen {
    ruled_out = @rivals.get(other) else continue
    for edit values in rest { values.retain(value => not ruled_out.has(value)) }
  }

  rest
}
