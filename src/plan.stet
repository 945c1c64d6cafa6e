// All that the tester has entered: the settings and their values, the forbidden pairs, the rows and
// their results. This file has the rules of every plan, ways to read one, and the forbidden pairs.
// The other edits are in plan/, each with its own claims.
import unicode
import ./coverage { is_covered }
import ./fill { Refusal }
import ./pairs { Cell, Pair, Row, Value, holds, holds_value, is_allowed }
import ./rules { OutOfSteps, Rules, can_be_completed, is_whole_test }

part plan/names, plan/removal, plan/rows, plan/results

pub data Setting { name: Text, values: List<Text> }

// How a test went.
pub type Result = passed | failed

pub spec fn exists_in(settings: [Setting], value: Value) -> Bool {
  value.setting < settings.size and value.index < settings[value.setting].values.size
}

// The row has one cell for each setting, and each is blank or has one of that setting's values.
pub spec fn fits(row: [Cell], settings: [Setting]) -> Bool {
  row.size == settings.size and every at in 0..row.size {
    match row[at] {
      :blank => true
      :typed(index) | :filled(index) => index < settings[at].values.size
    }
  }
}

// The name that a cell shows under this setting. A blank has none.
pub spec fn name_in(cell: Cell, setting: Setting) -> Text? {
  match cell {
    :blank => none
    :typed(index) | :filled(index) => setting.values.get(index)
  }
}

// Cells and pairs refer to values by position, so only this module may change a plan.
pub type Plan {
  pub readonly settings: List<Setting> = [],
  pub readonly forbidden: Set<Pair> = Set(),
  pub readonly rows: List<Row> = [],
  // One for each row. A row that hasn't been run has none.
  pub readonly results: List<Result?> = [],
}
  claim @results.size == @rows.size

  // No row is out of line with the settings, and nothing refers to a value that isn't there.
  claim every row in @rows { fits(row, @settings) }
  claim every pair in @forbidden {
    exists_in(@settings, pair.first) and exists_in(@settings, pair.second)
  }

  // The saved file refers to everything by name, so it would mix up two that had the same one.
  claim @settings.all_distinct(setting => setting.name)
  claim every setting in @settings { setting.values.all_distinct(name => name) }

  // A row with a result is a record. While the settings and the other rows stay, so do its cells.
  claim every method {
    if @settings == old @settings and @rows.size == old @rows.size {
      every at, had in old @results { had is none or @rows[at] == (old @rows)[at] }
    }
  }

pub Plan is Equal

pub fn Plan.new() -> Plan { Plan {} }

pub fn Plan.rules(self) -> Rules {
  claim identical(result.forbidden, @forbidden) and result.sizes.size == @settings.size
  claim every at, setting in @settings { result.sizes[at] == setting.values.size }

  Rules { sizes: @settings.map(setting => setting.values.size), forbidden: @forbidden }
}

pub fn Plan.has_value(self, value: Value) -> Bool {
  value.setting < @settings.size and value.index < @settings[value.setting].values.size
}

pub fn Plan.name_of(self, value: Value) -> Str { @settings[value.setting].values[value.index] }

// Returns none for a blank.
pub fn Plan.cell_name(self, row: Row, setting: Size) -> Str? {
  @name_of(try pairs.value_at(row, setting))
}

// Two settings may have values with the same name, such as On, so this names the setting too.
pub fn Plan.label(self, value: Value) -> Text {
  "{@settings[value.setting].name}={@name_of(value)}"
}

pub fn Plan.describe(self, pair: Pair) -> Text { "{@label(pair.first)} + {@label(pair.second)}" }

pub fn Plan.forbid(edit self, pair: Pair) {
  require @has_value(pair.first) and @has_value(pair.second)

  claim every other: Pair {
    @forbidden.has(other) == (other == pair or (old @forbidden).has(other))
  }

  claim @rows == old @rows and @settings == old @settings and @results == old @results

  @forbidden.add(pair)
}

pub fn Plan.allow(edit self, pair: Pair) {
  claim every other: Pair {
    @forbidden.has(other) == (other != pair and (old @forbidden).has(other))
  }

  claim @rows == old @rows and @settings == old @settings and @results == old @results

  @forbidden.retain(other => other != pair)
}
