// Deleting settings and values, and replacing values. Each moves the positions that follow it.
part of plan

// Its cells and its forbidden pairs go with it.
pub fn Plan.remove_setting(edit self, setting: Size) {
  require setting < @settings.size

  // Only its own column goes.
  claim @settings == (old @settings).without(setting)
  claim @rows.size == old @rows.size and @results == old @results
  claim every at, row in @rows { row == (old @rows)[at].without(setting) }

  // Two values that are left are forbidden together just if they were before.
  claim every now: Pair {
    @forbidden.has(now) == any was in old @forbidden {
      outlives_setting(was.first, now.first, setting)
        and outlives_setting(was.second, now.second, setting)
    }
  }

  _ = @settings.remove(setting)
  for edit row in @rows { _ = row.remove(setting) }
  @forbidden = moved_pairs(@forbidden, value => Value {
    ..value,
    setting: try after_removal(value.setting, setting),
  })
}

// Cells that had it become blank, and its forbidden pairs go with it.
pub fn Plan.remove_value(edit self, removed: Value) {
  require @has_value(removed)

  claim loses_just_the_value(old self, self, removed)

  // Every other cell shows the name that it did, and is still typed or still filled.
  claim @rows.size == old @rows.size and @results == old @results
  claim every at, row in old @rows {
    every setting, was in row {
      if was is :blank or (setting == removed.setting and holds_value(row, removed)) {
        @rows[at][setting] is :blank
      } else {
        (@rows[at][setting] is :typed(_)) == (was is :typed(_))
          and name_in(@rows[at][setting], @settings[setting])
            == name_in(was, (old @settings)[setting])
      }
    }
  }

  _ = @settings[removed.setting].values.remove(removed.index)
  for edit row in @rows {
    edit cell = row[removed.setting]
    cell = match cell {
      :blank => :blank
      :typed(index) => after_removal(index, removed.index).map(n => Cell.typed(n)) else :blank
      :filled(index) => after_removal(index, removed.index).map(n => Cell.filled(n)) else :blank
    }
  }

  @forbidden = moved_pairs(@forbidden, value => {
    if value.setting != removed.setting { return value }
    Value { ..value, index: try after_removal(value.index, removed.index) }
  })
}

// Gives the retired value's cells to another value of its setting, and then deletes it. A row with
// a result wasn't run with the successor, so its cell becomes blank instead.
pub fn Plan.replace_value(edit self, retired: Value, successor: Value) {
  require @has_value(retired) and @has_value(successor)
  require successor.setting == retired.setting and successor != retired

  claim loses_just_the_value(old self, self, retired)

  // Its cells show the successor's name, and every other cell shows the name that it did. Each is
  // in the same row, and is still typed or still filled.
  claim @rows.size == old @rows.size and @results == old @results
  claim every at, row in old @rows {
    every setting, was in row {
      now = @rows[at][setting]
      had_it = setting == retired.setting and holds_value(row, retired)
      if was is :blank or (had_it and @results[at] is not none) {
        now is :blank
      } else {
        meant = if had_it { Cell.typed(successor.index) } else { was }
        (now is :typed(_)) == (was is :typed(_))
          and name_in(now, @settings[setting]) == name_in(meant, (old @settings)[setting])
      }
    }
  }

  // No test is said to have passed or failed with a value that it didn't have.
  claim every at, given in @results {
    every value: Value {
      if given is not none and holds_value(@rows[at], value) {
        name_in(@rows[at][value.setting], @settings[value.setting])
          == name_in((old @rows)[at][value.setting], (old @settings)[value.setting])
      }
    }
  }

  for at, edit row in @rows {
    if @results[at] is not none { continue }
    edit cell = row[retired.setting]
    cell = match cell {
      :typed(index) if index == retired.index => :typed(successor.index)
      :filled(index) if index == retired.index => :filled(successor.index)
      else => cell
    }
  }

  @remove_value(retired)
}

// Returns an item's new position in a list, or none if it's the one that was removed.
fn after_removal(position: Size, removed: Size) -> Size? {
  if position == removed { none } else if position > removed { position - 1 } else { position }
}

// Drops each pair that has a value with nowhere to go.
fn moved_pairs(all: Set<Pair>, moved: fn(Value) -> Value?) -> Set<Pair> {
  Set.of(all.filter_map(pair => Pair.between(try moved(pair.first), try moved(pair.second))))
}

// What deleting a value and replacing it have in common. They differ only in the rows' cells.
pub spec fn loses_just_the_value(before: Plan, after: Plan, removed: Value) -> Bool {
  // Only its own name goes.
  after.settings.size == before.settings.size
    and (every at, was in before.settings {
      after.settings[at].name == was.name
        and after.settings[at].values
          == if at == removed.setting { was.values.without(removed.index) } else { was.values }
    })
    // Two values that are left are forbidden together just if they were before.
    and every now: Pair {
      after.forbidden.has(now) == any was in before.forbidden {
        outlives_value(was.first, now.first, removed)
          and outlives_value(was.second, now.second, removed)
      }
    }
}

// `now` is the value that `was` stood for, before a setting was deleted.
pub spec fn outlives_setting(was: Value, now: Value, removed: Int) -> Bool {
  was.setting == former(now.setting, removed) and was.index == now.index
}

// `now` is the value that `was` stood for, before a value was deleted.
pub spec fn outlives_value(was: Value, now: Value, removed: Value) -> Bool {
  was.setting == now.setting
    and was.index
      == if now.setting == removed.setting { former(now.index, removed.index) } else { now.index }
}

// Where the item that's now at this position was, before the one at `removed` was taken out.
pub spec fn former(position: Int, removed: Int) -> Int {
  if position < removed { position } else { position + 1 }
}
