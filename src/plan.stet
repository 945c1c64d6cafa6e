// All that the tester has entered: the settings and their values, the forbidden pairs, the rows and
// their results.
import unicode
import ./coverage { is_covered }
import ./fill { Refusal }
import ./pairs { Cell, Pair, Row, Value, holds, holds_value, is_allowed }
import ./rules { OutOfSteps, Rules, can_be_completed, is_whole_test }

pub data Setting { name: Text, values: List<Text> }

// How a test went.
pub type Result = passed | failed

pub spec fn exists_in(settings: [Setting], value: Value) -> Bool {
  value.setting < settings.size and value.index < settings[value.setting].values.size
}

// The row has one cell for each setting, and each is blank or has one of that setting's values.
pub spec fn fits(row: [Cell], settings: [Setting]) -> Bool {
  row.size == settings.size and every at in 0..row.size {
    match row[at] {
      :blank => true
      :typed(index) | :filled(index) => index < settings[at].values.size
    }
  }
}

// The name that a cell shows under this setting. A blank has none.
pub spec fn name_in(cell: Cell, setting: Setting) -> Text? {
  match cell {
    :blank => none
    :typed(index) | :filled(index) => setting.values.get(index)
  }
}

// Cells and pairs refer to values by position, so only this module may change a plan.
pub type Plan {
  pub readonly settings: List<Setting> = [],
  pub readonly forbidden: Set<Pair> = Set(),
  pub readonly rows: List<Row> = [],
  // One for each row. A row that hasn't been run has none.
  pub readonly results: List<Result?> = [],
}
  claim @results.size == @rows.size

  // No row is out of line with the settings, and nothing refers to a value that isn't there.
  claim every row in @rows { fits(row, @settings) }
  claim every pair in @forbidden {
    exists_in(@settings, pair.first) and exists_in(@settings, pair.second)
  }

  // The saved file refers to everything by name, so it would mix up two that had the same one.
  claim @settings.all_distinct(setting => setting.name)
  claim every setting in @settings { setting.values.all_distinct(name => name) }

  // A row with a result is a record. While the settings and the other rows stay, so do its cells.
  claim every method {
    if @settings == old @settings and @rows.size == old @rows.size {
      every at, had in old @results { had is none or @rows[at] == (old @rows)[at] }
    }
  }

pub Plan is Equal

pub table BadName | message: Str {
  blank           | "a name can't be blank"
  unprintable     | "a name can't have control characters"
  taken           | "that name is already in use"
}

// Returns the name without the space around it.
fn checked_name(typed: Str, others: [Text]) -> Text {
  claim if succeeds { not others.has(result) }

  name = unicode.trim(typed)
  if name.is_empty() { fail BadName.blank }
  if name.chars.any(char => char.is_unsafe_to_print()) { fail BadName.unprintable }
  key = unicode.name_key(name)
  if others.any(other => unicode.name_key(other) == key) { fail BadName.taken }
  name
}

pub fn Plan.new() -> Plan { Plan {} }

pub fn Plan.rules(self) -> Rules {
  claim identical(result.forbidden, @forbidden) and result.sizes.size == @settings.size
  claim every at, setting in @settings { result.sizes[at] == setting.values.size }

  Rules { sizes: @settings.map(setting => setting.values.size), forbidden: @forbidden }
}

pub fn Plan.has_value(self, value: Value) -> Bool {
  value.setting < @settings.size and value.index < @settings[value.setting].values.size
}

pub fn Plan.name_of(self, value: Value) -> Str { @settings[value.setting].values[value.index] }

// Returns none for a blank.
pub fn Plan.cell_name(self, row: Row, setting: Size) -> Str? {
  @name_of(try pairs.value_at(row, setting))
}

// Two settings may have values with the same name, such as On, so this names the setting too.
pub fn Plan.label(self, value: Value) -> Text {
  "{@settings[value.setting].name}={@name_of(value)}"
}

pub fn Plan.describe(self, pair: Pair) -> Text { "{@label(pair.first)} + {@label(pair.second)}" }

pub fn Plan.add_setting(edit self, name: Str) {
  // Each row gains a blank at its end, and all else stays where it was.
  claim if succeeds { @settings.size == old @settings.size + 1 }
  claim (old @settings).is_prefix_of(@settings) and identical(@forbidden, old @forbidden)
  claim @rows.size == old @rows.size and @results == old @results
  claim every at, row in old @rows {
    @rows[at] == if succeeds { row + [:blank] } else { row }
  }

  taken = @settings.map(setting => setting.name)
  @settings.push(Setting { name: checked_name(name, taken), values: [] })
  for edit row in @rows { row.push(:blank) }
}

pub fn Plan.add_value(edit self, setting: Size, name: Str) {
  require setting < @settings.size

  // It goes last, so that no cell or forbidden pair comes to mean another value.
  claim identical(self, Plan { ..old self, settings: @settings })
  claim @settings.size == old @settings.size
  claim every at, was in old @settings {
    @settings[at].name == was.name and was.values.is_prefix_of(@settings[at].values)
  }

  claim if succeeds {
    @settings[setting].values.size == (old @settings)[setting].values.size + 1
  }

  edit values = @settings[setting].values
  values.push(checked_name(name, values))
}

pub fn Plan.rename_setting(edit self, setting: Size, name: Str) {
  require setting < @settings.size

  // Nothing but that name changes.
  claim identical(self, Plan { ..old self, settings: @settings })
  claim @settings.size == old @settings.size
  claim every at, was in old @settings {
    @settings[at].values == was.values and (at == setting or @settings[at].name == was.name)
  }

  var taken = @settings.map(other => other.name)
  _ = taken.remove(setting)
  @settings[setting].name = checked_name(name, taken)
}

pub fn Plan.rename_value(edit self, value: Value, name: Str) {
  require @has_value(value)

  // Nothing but that name changes.
  claim identical(self, Plan { ..old self, settings: @settings })
  claim @settings.size == old @settings.size
  claim every at, was in old @settings {
    now = @settings[at]
    now.name == was.name
      and now.values
        == if at == value.setting {
          was.values.with_item_at(value.index, @name_of(value))
        } else {
          was.values
        }
  }

  var taken = copy @settings[value.setting].values
  _ = taken.remove(value.index)
  @settings[value.setting].values[value.index] = checked_name(name, taken)
}

// Where the item that's now at this position was, before the one at `removed` was taken out.
pub spec fn former(position: Int, removed: Int) -> Int {
  if position < removed { position } else { position + 1 }
}

// `now` is the value that `was` stood for, before a setting was deleted.
pub spec fn outlives_setting(was: Value, now: Value, removed: Int) -> Bool {
  was.setting == former(now.setting, removed) and was.index == now.index
}

// `now` is the value that `was` stood for, before a value was deleted.
pub spec fn outlives_value(was: Value, now: Value, removed: Value) -> Bool {
  was.setting == now.setting
    and was.index
      == if now.setting == removed.setting { former(now.index, removed.index) } else { now.index }
}

// What deleting a value and replacing it have in common. They differ only in the rows' cells.
pub spec fn loses_just_the_value(before: Plan, after: Plan, removed: Value) -> Bool {
  // Only its own name goes.
  after.settings.size == before.settings.size
    and (every at, was in before.settings {
      after.settings[at].name == was.name
        and after.settings[at].values
          == if at == removed.setting { was.values.without(removed.index) } else { was.values }
    })
    // Two values that are left are forbidden together just if they were before.
    and every now: Pair {
      after.forbidden.has(now) == any was in before.forbidden {
        outlives_value(was.first, now.first, removed)
          and outlives_value(was.second, now.second, removed)
      }
    }
}

// Its cells and its forbidden pairs go with it.
pub fn Plan.remove_setting(edit self, setting: Size) {
  require setting < @settings.size

  // Only its own column goes.
  claim @settings == (old @settings).without(setting)
  claim @rows.size == old @rows.size and @results == old @results
  claim every at, row in @rows { row == (old @rows)[at].without(setting) }

  // Two values that are left are forbidden together just if they were before.
  claim every now: Pair {
    @forbidden.has(now) == any was in old @forbidden {
      outlives_setting(was.first, now.first, setting)
        and outlives_setting(was.second, now.second, setting)
    }
  }

  _ = @settings.remove(setting)
  for edit row in @rows { _ = row.remove(setting) }
  @forbidden = moved_pairs(@forbidden, value => Value {
    ..value,
    setting: try after_removal(value.setting, setting),
  })
}

// Cells that had it become blank, and its forbidden pairs go with it.
pub fn Plan.remove_value(edit self, removed: Value) {
  require @has_value(removed)

  claim loses_just_the_value(old self, self, removed)

  // Every other cell shows the name that it did, and is still typed or still filled.
  claim @rows.size == old @rows.size and @results == old @results
  claim every at, row in old @rows {
    every setting, was in row {
      if was is :blank or (setting == removed.setting and holds_value(row, removed)) {
        @rows[at][setting] is :blank
      } else {
        (@rows[at][setting] is :typed(_)) == (was is :typed(_))
          and name_in(@rows[at][setting], @settings[setting])
            == name_in(was, (old @settings)[setting])
      }
    }
  }

  _ = @settings[removed.setting].values.remove(removed.index)
  for edit row in @rows {
    edit cell = row[removed.setting]
    cell = match cell {
      :blank => :blank
      :typed(index) => after_removal(index, removed.index).map(n => Cell.typed(n)) else :blank
      :filled(index) => after_removal(index, removed.index).map(n => Cell.filled(n)) else :blank
    }
  }

  @forbidden = moved_pairs(@forbidden, value => {
    if value.setting != removed.setting { return value }
    Value { ..value, index: try after_removal(value.index, removed.index) }
  })
}

// Gives the retired value's cells to another value of its setting, and then deletes it. A row with
// a result wasn't run with the successor, so its cell becomes blank instead.
pub fn Plan.replace_value(edit self, retired: Value, successor: Value) {
  require @has_value(retired) and @has_value(successor)
  require successor.setting == retired.setting and successor != retired

  claim loses_just_the_value(old self, self, retired)

  // Its cells show the successor's name, and every other cell shows the name that it did. Each is
  // in the same row, and is still typed or still filled.
  claim @rows.size == old @rows.size and @results == old @results
  claim every at, row in old @rows {
    every setting, was in row {
      now = @rows[at][setting]
      had_it = setting == retired.setting and holds_value(row, retired)
      if was is :blank or (had_it and @results[at] is not none) {
        now is :blank
      } else {
        meant = if had_it { Cell.typed(successor.index) } else { was }
        (now is :typed(_)) == (was is :typed(_))
          and name_in(now, @settings[setting]) == name_in(meant, (old @settings)[setting])
      }
    }
  }

  // No test is said to have passed or failed with a value that it didn't have.
  claim every at, given in @results {
    every value: Value {
      if given is not none and holds_value(@rows[at], value) {
        name_in(@rows[at][value.setting], @settings[value.setting])
          == name_in((old @rows)[at][value.setting], (old @settings)[value.setting])
      }
    }
  }

  for at, edit row in @rows {
    if @results[at] is not none { continue }
    edit cell = row[retired.setting]
    cell = match cell {
      :typed(index) if index == retired.index => :typed(successor.index)
      :filled(index) if index == retired.index => :filled(successor.index)
      else => cell
    }
  }

  @remove_value(retired)
}

// Returns an item's new position in a list, or none if it's the one that was removed.
fn after_removal(position: Size, removed: Size) -> Size? {
  if position == removed { none } else if position > removed { position - 1 } else { position }
}

// Drops each pair that has a value with nowhere to go.
fn moved_pairs(all: Set<Pair>, moved: fn(Value) -> Value?) -> Set<Pair> {
  Set.of(all.filter_map(pair => Pair.between(try moved(pair.first), try moved(pair.second))))
}

pub fn Plan.forbid(edit self, pair: Pair) {
  require @has_value(pair.first) and @has_value(pair.second)

  claim every other: Pair {
    @forbidden.has(other) == (other == pair or (old @forbidden).has(other))
  }

  claim @rows == old @rows and @settings == old @settings and @results == old @results

  @forbidden.add(pair)
}

pub fn Plan.allow(edit self, pair: Pair) {
  claim every other: Pair {
    @forbidden.has(other) == (other != pair and (old @forbidden).has(other))
  }

  claim @rows == old @rows and @settings == old @settings and @results == old @results

  @forbidden.retain(other => other != pair)
}

pub fn Plan.add_row(edit self) {
  claim identical(@forbidden, old @forbidden) and @settings == old @settings
  claim @rows.size == old @rows.size + 1 and @results == old @results + [none]
  claim (old @rows).is_prefix_of(@rows) and @rows[@rows.size - 1].all(cell => cell is :blank)

  @rows.push(pairs.blank_row(@settings.size))
  @results.push(none)
}

// The row has the pair's values typed, and no other cell is typed.
pub spec fn types_just(row: [Cell], pair: Pair) -> Bool {
  holds(row, pair) and every setting, cell in row {
    (cell is :typed(_)) == (setting == pair.first.setting or setting == pair.second.setting)
  }
}

pub fn Plan.add_row_with(edit self, pair: Pair) {
  require @has_value(pair.first) and @has_value(pair.second)

  claim identical(@forbidden, old @forbidden) and @settings == old @settings
  claim @rows.size == old @rows.size + 1 and @results == old @results + [none]
  claim (old @rows).is_prefix_of(@rows) and types_just(@rows[@rows.size - 1], pair)
  claim @rows[@rows.size - 1].all(cell => cell is not :filled(_))

  at = @rows.size
  @add_row()
  @set_cell(at, pair.first.setting, :typed(pair.first.index))
  @set_cell(at, pair.second.setting, :typed(pair.second.index))
}

pub fn Plan.remove_row(edit self, at: Size) {
  require at < @rows.size

  claim @rows == coverage.without(old @rows, at) and identical(@forbidden, old @forbidden)
  claim @settings == old @settings and @results == (old @results).without(at)

  @rows.remove(at)
  _ = @results.remove(at)
}

pub fn Plan.has_results(self) -> Bool { @results.any(given => given is not none) }

pub type NotWhole = forbidden(Pair) | partial

pub fn Plan.mark(edit self, at: Size, given: Result) {
  require at < @rows.size

  // Any whole test can be marked, and no other row.
  claim succeeds == is_whole_test(@rows[at], @rules())
  claim identical(self, Plan { ..old self, results: @results })
  claim @results == if succeeds { (old @results).with_item_at(at, given) } else { old @results }

  if pairs.forbidden_pair_in(@rows[at], @forbidden) is some(pair) { fail NotWhole.forbidden(pair) }
  if @rules().has_fillable_blank(@rows[at]) { fail NotWhole.partial }
  @results[at] = given
}

pub fn Plan.clear_result(edit self, at: Size) {
  require at < @rows.size

  claim identical(self, Plan { ..old self, results: @results })
  claim @results == (old @results).with_item_at(at, none)

  @results[at] = none
}

// This is only for reading a saved table, where a row may have stopped being whole since it was
// marked.
pub fn Plan.restore_result(edit self, at: Size, given: Result) {
  require at < @rows.size

  claim identical(self, Plan { ..old self, results: @results })
  claim @results == (old @results).with_item_at(at, given)

  @results[at] = given
}

pub fn Plan.set_cell(edit self, at: Size, setting: Size, cell: Cell) {
  require at < @rows.size and @results[at] is none and setting < @settings.size
  require if cell.index() is some(index) { @has_value(Value { setting, index }) }

  claim identical(self, Plan { ..old self, rows: @rows })
  claim @rows == (old @rows).with_item_at(at, (old @rows)[at].with_item_at(setting, cell))

  @rows[at][setting] = cell
}

pub fn Plan.clear_filled_cells(edit self, at: Size) {
  require at < @rows.size and @results[at] is none

  // The row keeps every typed cell and nothing else, and the rest of the plan is left alone.
  claim identical(self, Plan { ..old self, rows: @rows }) and @rows.size == old @rows.size
  claim every other in 0..@rows.size { other == at or @rows[other] == (old @rows)[other] }
  claim every setting, cell in (old @rows)[at] {
    @rows[at][setting] == if cell is :typed(_) { cell } else { :blank }
  }

  @rows[at] = @rows[at].map(cell => if cell is :filled(_) { :blank } else { cell })
}

pub fn Plan.fill_row(edit self, at: Size) {
  require at < @rows.size and @results[at] is none

  // Nothing that the tester entered changes, in this row or anywhere else.
  claim identical(self, Plan { ..old self, rows: @rows }) and @rows.size == old @rows.size
  claim every other in 0..@rows.size { other == at or @rows[other] == (old @rows)[other] }
  claim @rows[at].size == (old @rows)[at].size
  claim every setting, cell in (old @rows)[at] { cell is :blank or @rows[at][setting] == cell }
  claim if fails { @rows == old @rows }

  // The test can be run: it has no forbidden pair, and each setting that has values has one here.
  claim if succeeds { is_allowed(@rows[at], @forbidden) }
  claim if succeeds {
    every setting, cell in @rows[at] { cell is not :blank or @settings[setting].values.is_empty() }
  }

  // A row is refused only if it can't be completed. One that's filled covers a new pair, if any way
  // to fill it would have.
  claim if fails Refusal(_) { not can_be_completed(@rows[at], @rules()) }
  claim if succeeds {
    every pair: Pair {
      if not is_covered(old @rows, @rules(), pair)
          and fill.can_gain((old @rows)[at], pair, @rules()) {
        any gained: Pair {
          holds(@rows[at], gained) and not is_covered(old @rows, @rules(), gained)
        }
      }
    }
  }

  current = @rules()
  wanted = coverage.measure(@rows, current).uncovered(current)
  @rows[at] = fill.complete(@rows[at], current, wanted)
}

pub type Retest = filled | no_such_test | gave_up

// It's a whole test with this pair, and with no other of the suspects.
pub spec fn singles_out(row: [Cell], pair: Pair, suspects: Set<Pair>, rules: Rules) -> Bool {
  is_whole_test(row, rules)
    and holds(row, pair)
    and every other in suspects { other == pair or not holds(row, other) }
}

// Adds a row with the pair, and fills it to a whole test that has no other of the suspects.
pub fn Plan.add_retest(edit self, pair: Pair, suspects: Set<Pair>) -> Retest {
  require @has_value(pair.first) and @has_value(pair.second)

  // The new row is last, has the pair typed, and is all that changes.
  claim identical(@forbidden, old @forbidden) and @settings == old @settings
  claim @rows.size == old @rows.size + 1 and @results == old @results + [none]
  claim (old @rows).is_prefix_of(@rows) and types_just(@rows[@rows.size - 1], pair)

  claim if result is :filled {
    singles_out(@rows[@rows.size - 1], pair, suspects, @rules())
  } else {
    @rows[@rows.size - 1].all(cell => cell is not :filled(_))
  }

  claim if result is :no_such_test {
    every row: Row { not singles_out(row, pair, suspects, @rules()) }
  }

  var stricter = @rules()
  stricter.forbidden.add_all(suspects.filter(other => other != pair))
  at = @rows.size
  @add_row_with(pair)
  @rows[at] = fill.complete(@rows[at], stricter, wanted: Set()) catch e {
    return match e {
      Refusal(_) => :no_such_test
      OutOfSteps(_) => :gave_up
    }
  }

  :filled
}
