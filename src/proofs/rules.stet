// Why the search is right, both when it says no and when it says yes.
part of rules

// These are all the values of one setting, which has some.
spec fn is_whole_setting(values: [Value], sizes: [Size]) -> Bool {
  values.size > 0
    and values[0].setting < sizes.size
    and values.size == sizes[values[0].setting]
    and every index, value in values { value.setting == values[0].setting and value.index == index }
}

// The row has one value from each list.
spec fn chooses_from(row: [Cell], options: [List<Value>]) -> Bool {
  every values in options {
    any value in values { holds_value(row, value) }
  }
}

proof fn whole_tests_choose(options: [List<Value>], rules: Rules) {
  require every values in options { is_whole_setting(values, rules.sizes) }

  claim every row: Row {
    if is_whole_test(row, rules) { chooses_from(row, options) }
  }

  prove every row: Row {
    if is_whole_test(row, rules) { chooses_from(row, options) }
  } by {
    prove every values in options {
      any value in values { holds_value(row, value) }
    } by {
      if row[values[0].setting] is :typed(index) | :filled(index) {
        prove holds_value(row, values[index])
      }
    }
  }
}

// No forbidden pair has this value.
spec fn is_free(setting: Int, index: Int, forbidden: Set<Pair>) -> Bool {
  every pair in forbidden {
    not (pair.first.setting == setting and pair.first.index == index)
      and not (pair.second.setting == setting and pair.second.index == index)
  }
}

// Each setting is in the lists, has no values, or has one that goes with everything.
spec fn leaves_out_no_risk(at_risk: [List<Value>], rules: Rules) -> Bool {
  every setting, size in rules.sizes {
    size == 0
      or (any values in at_risk { values.size > 0 and values[0].setting == setting })
      or (any index in 0..size { is_free(setting, index, rules.forbidden) })
  }
}

// `rest` has just the options that go with all of the chosen values.
spec fn is_narrowing(
  rest: [List<Value>],
  options: [List<Value>],
  chosen: [Value],
  forbidden: Set<Pair>,
) -> Bool {
  rest.size == options.size and every at in 0..rest.size {
    every value: Value {
      rest[at].has(value)
        == (options[at].has(value)
          and every other in chosen { not clashes(value, other, forbidden) })
    }
  }
}

// The values that a search would have chosen, if it kept them.
spec data Picks { values: List<Value> }

spec fn solves(picks: [Value], options: [List<Value>], forbidden: Set<Pair>) -> Bool {
  go_together(picks, forbidden)
    and (every values in options {
      any pick in picks { values.has(pick) }
    })
    and (every pick in picks {
      any values in options { values.has(pick) }
    })
}

spec fn is_solvable(options: [List<Value>], forbidden: Set<Pair>) -> Bool {
  any picks: Picks { solves(picks.values, options, forbidden) }
}

proof fn solved_by(picks: Picks, options: [List<Value>], forbidden: Set<Pair>) {
  require solves(picks.values, options, forbidden)

  claim is_solvable(options, forbidden)
}

// A value from one list, and a solution of what it leaves of the others, solve them all.
proof fn one_more_pick(
  options: [List<Value>],
  at: Int,
  value: Value,
  rest: [List<Value>],
  forbidden: Set<Pair>,
) {
  require 0 <= at < options.size and options[at].has(value)
  require is_narrowing(rest, options.without(at), [value], forbidden)

  claim if is_solvable(rest, forbidden) { is_solvable(options, forbidden) }

  prove every picks: Picks {
    if solves(picks.values, rest, forbidden) { is_solvable(options, forbidden) }
  } by {
    more = picks.values + [value]
    prove go_together(more, forbidden)
    prove every i in 0..options.size {
      any pick in more { options[i].has(pick) }
    }

    prove every pick in more {
      any values in options { values.has(pick) }
    }
  }
}

// The first of these values for the setting, or else one that goes with everything.
spec fn cell_for(setting: Int, values: [Value], rules: Rules) -> Cell {
  if values.first_where(value => value.setting == setting) is some(value) {
    return :filled(value.index)
  }

  if not 0 <= setting < rules.sizes.size { return :blank }
  free = range_list(0, rules.sizes[setting])
    .find_where(index => is_free(setting, index, rules.forbidden))
  if free is some(index) { :filled(index) } else { :blank }
}

// Values that go together, and leave only settings that have a free value, make a whole test.
proof fn picks_make_a_test(chosen: [Value], picks: [Value], rules: Rules) {
  require is_partial_test(chosen, rules) and go_together(chosen + picks, rules.forbidden)
  require every pick in picks { is_in_range(pick, rules.sizes) }
  require every setting, size in rules.sizes {
    size == 0
      or (any value in chosen + picks { value.setting == setting })
      or (any index in 0..size { is_free(setting, index, rules.forbidden) })
  }

  claim can_hold(chosen, rules)

  row = range_list(0, rules.sizes.size).map(setting => cell_for(setting, chosen + picks, rules))

  // Each of its values is either one of those that go together, or in no forbidden pair.
  prove is_allowed(row, rules.forbidden)

  // So this row is the test.
  prove is_whole_test(row, rules) and holds_all(row, chosen)
}

proof fn solutions_make_tests(
  at_risk: [List<Value>],
  open: [List<Value>],
  rest: [List<Value>],
  chosen: [Value],
  rules: Rules,
) {
  require leaves_out_no_risk(at_risk, rules)
  require every values in open { is_whole_setting(values, rules.sizes) }
  require every values in at_risk {
    open.has(values)
      or any value in chosen { values.size > 0 and value.setting == values[0].setting }
  }

  require is_narrowing(rest, open, chosen, rules.forbidden)

  claim if is_partial_test(chosen, rules) and is_solvable(rest, rules.forbidden) {
    can_hold(chosen, rules)
  }

  prove every picks: Picks {
    if is_partial_test(chosen, rules) and solves(picks.values, rest, rules.forbidden) {
      can_hold(chosen, rules)
    }
  } by {
    picks_make_a_test(chosen, picks.values, rules)
  }
}
