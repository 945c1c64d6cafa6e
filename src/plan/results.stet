// Marking tests as passed or failed, and adding retests.
part of plan

pub fn Plan.has_results(self) -> Bool { @results.any(given => given is not none) }

pub type NotWhole = forbidden(Pair) | partial

pub fn Plan.mark(edit self, at: Size, given: Result) {
  require at < @rows.size

  // Any whole test can be marked, and no other row.
  claim succeeds == is_whole_test(@rows[at], @rules())
  claim identical(self, Plan { ..old self, results: @results })
  claim @results == if succeeds { (old @results).with_item_at(at, given) } else { old @results }

  if pairs.forbidden_pair_in(@rows[at], @forbidden) is some(pair) { fail NotWhole.forbidden(pair) }
  if @rules().has_fillable_blank(@rows[at]) { fail NotWhole.partial }
  @results[at] = given
}

pub fn Plan.clear_result(edit self, at: Size) {
  require at < @rows.size

  claim identical(self, Plan { ..old self, results: @results })
  claim @results == (old @results).with_item_at(at, none)

  @results[at] = none
}

// This is only for reading a saved table, where a row may have stopped being whole since it was
// marked.
pub fn Plan.restore_result(edit self, at: Size, given: Result) {
  require at < @rows.size

  claim identical(self, Plan { ..old self, results: @results })
  claim @results == (old @results).with_item_at(at, given)

  @results[at] = given
}

pub type Retest = filled | no_such_test | gave_up

// It's a whole test with this pair, and with no other of the suspects.
pub spec fn singles_out(row: [Cell], pair: Pair, suspects: Set<Pair>, rules: Rules) -> Bool {
  is_whole_test(row, rules)
    and holds(row, pair)
    and every other in suspects { other == pair or not holds(row, other) }
}

// Adds a row with the pair, and fills it to a whole test that has no other of the suspects.
pub fn Plan.add_retest(edit self, pair: Pair, suspects: Set<Pair>) -> Retest {
  require @has_value(pair.first) and @has_value(pair.second)

  // The new row is last, has the pair typed, and is all that changes.
  claim identical(@forbidden, old @forbidden) and @settings == old @settings
  claim @rows.size == old @rows.size + 1 and @results == old @results + [none]
  claim (old @rows).is_prefix_of(@rows) and types_just(@rows[@rows.size - 1], pair)

  claim if result is :filled {
    singles_out(@rows[@rows.size - 1], pair, suspects, @rules())
  } else {
    @rows[@rows.size - 1].all(cell => cell is not :filled(_))
  }

  claim if result is :no_such_test {
    every row: Row { not singles_out(row, pair, suspects, @rules()) }
  }

  var stricter = @rules()
  stricter.forbidden.add_all(suspects.filter(other => other != pair))
  at = @rows.size
  @add_row_with(pair)
  @rows[at] = fill.complete(@rows[at], stricter, wanted: Set()) catch e {
    return match e {
      Refusal(_) => :no_such_test
      OutOfSteps(_) => :gave_up
    }
  }

  :filled
}
