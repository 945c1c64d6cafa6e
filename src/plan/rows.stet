// Adding and deleting rows, and choosing, clearing and filling their cells.
part of plan

pub fn Plan.add_row(edit self) {
  claim identical(@forbidden, old @forbidden) and @settings == old @settings
  claim @rows.size == old @rows.size + 1 and @results == old @results + [none]
  claim (old @rows).is_prefix_of(@rows) and @rows[@rows.size - 1].all(cell => cell is :blank)

  @rows.push(pairs.blank_row(@settings.size))
  @results.push(none)
}

// The row has the pair's values typed, and no other cell is typed.
pub spec fn types_just(row: [Cell], pair: Pair) -> Bool {
  holds(row, pair) and every setting, cell in row {
    (cell is :typed(_)) == (setting == pair.first.setting or setting == pair.second.setting)
  }
}

pub fn Plan.add_row_with(edit self, pair: Pair) {
  require @has_value(pair.first) and @has_value(pair.second)

  claim identical(@forbidden, old @forbidden) and @settings == old @settings
  claim @rows.size == old @rows.size + 1 and @results == old @results + [none]
  claim (old @rows).is_prefix_of(@rows) and types_just(@rows[@rows.size - 1], pair)
  claim @rows[@rows.size - 1].all(cell => cell is not :filled(_))

  at = @rows.size
  @add_row()
  @set_cell(at, pair.first.setting, :typed(pair.first.index))
  @set_cell(at, pair.second.setting, :typed(pair.second.index))
}

pub fn Plan.remove_row(edit self, at: Size) {
  require at < @rows.size

  claim @rows == coverage.without(old @rows, at) and identical(@forbidden, old @forbidden)
  claim @settings == old @settings and @results == (old @results).without(at)

  @rows.remove(at)
  _ = @results.remove(at)
}

pub fn Plan.set_cell(edit self, at: Size, setting: Size, cell: Cell) {
  require at < @rows.size and @results[at] is none and setting < @settings.size
  require if cell.index() is some(index) { @has_value(Value { setting, index }) }

  claim identical(self, Plan { ..old self, rows: @rows })
  claim @rows == (old @rows).with_item_at(at, (old @rows)[at].with_item_at(setting, cell))

  @rows[at][setting] = cell
}

pub fn Plan.clear_filled_cells(edit self, at: Size) {
  require at < @rows.size and @results[at] is none

  // The row keeps every typed cell and nothing else, and the rest of the plan is left alone.
  claim identical(self, Plan { ..old self, rows: @rows }) and @rows.size == old @rows.size
  claim every other in 0..@rows.size { other == at or @rows[other] == (old @rows)[other] }
  claim every setting, cell in (old @rows)[at] {
    @rows[at][setting] == if cell is :typed(_) { cell } else { :blank }
  }

  @rows[at] = @rows[at].map(cell => if cell is :filled(_) { :blank } else { cell })
}

pub fn Plan.fill_row(edit self, at: Size) {
  require at < @rows.size and @results[at] is none

  // Nothing that the tester entered changes, in this row or anywhere else.
  claim identical(self, Plan { ..old self, rows: @rows }) and @rows.size == old @rows.size
  claim every other in 0..@rows.size { other == at or @rows[other] == (old @rows)[other] }
  claim @rows[at].size == (old @rows)[at].size
  claim every setting, cell in (old @rows)[at] { cell is :blank or @rows[at][setting] == cell }
  claim if fails { @rows == old @rows }

  // The test can be run: it has no forbidden pair, and each setting that has values has one here.
  claim if succeeds { is_allowed(@rows[at], @forbidden) }
  claim if succeeds {
    every setting, cell in @rows[at] { cell is not :blank or @settings[setting].values.is_empty() }
  }

  // A row is refused only if it can't be completed. One that's filled covers a new pair, if any way
  // to fill it would have.
  claim if fails Refusal(_) { not can_be_completed(@rows[at], @rules()) }
  claim if succeeds {
    every pair: Pair {
      if not is_covered(old @rows, @rules(), pair)
          and fill.can_gain((old @rows)[at], pair, @rules()) {
        any gained: Pair {
          holds(@rows[at], gained) and not is_covered(old @rows, @rules(), gained)
        }
      }
    }
  }

  current = @rules()
  wanted = coverage.measure(@rows, current).uncovered(current)
  @rows[at] = fill.complete(@rows[at], current, wanted)
}
