// Adding and renaming settings and values.
part of plan

pub table BadName | message: Str {
  blank           | "a name can't be blank"
  unprintable     | "a name can't have control characters"
  taken           | "that name is already in use"
}

// Returns the name without the space around it.
fn checked_name(typed: Str, others: [Text]) -> Text {
  claim if succeeds { not others.has(result) }

  name = unicode.trim(typed)
  if name.is_empty() { fail BadName.blank }
  if name.chars.any(char => char.is_unsafe_to_print()) { fail BadName.unprintable }
  key = unicode.name_key(name)
  if others.any(other => unicode.name_key(other) == key) { fail BadName.taken }
  name
}

pub fn Plan.add_setting(edit self, name: Str) {
  // Each row gains a blank at its end, and all else stays where it was.
  claim if succeeds { @settings.size == old @settings.size + 1 }
  claim (old @settings).is_prefix_of(@settings) and identical(@forbidden, old @forbidden)
  claim @rows.size == old @rows.size and @results == old @results
  claim every at, row in old @rows {
    @rows[at] == if succeeds { row + [:blank] } else { row }
  }

  taken = @settings.map(setting => setting.name)
  @settings.push(Setting { name: checked_name(name, taken), values: [] })
  for edit row in @rows { row.push(:blank) }
}

pub fn Plan.add_value(edit self, setting: Size, name: Str) {
  require setting < @settings.size

  // It goes last, so that no cell or forbidden pair comes to mean another value.
  claim identical(self, Plan { ..old self, settings: @settings })
  claim @settings.size == old @settings.size
  claim every at, was in old @settings {
    @settings[at].name == was.name and was.values.is_prefix_of(@settings[at].values)
  }

  claim if succeeds {
    @settings[setting].values.size == (old @settings)[setting].values.size + 1
  }

  edit values = @settings[setting].values
  values.push(checked_name(name, values))
}

pub fn Plan.rename_setting(edit self, setting: Size, name: Str) {
  require setting < @settings.size

  // Nothing but that name changes.
  claim identical(self, Plan { ..old self, settings: @settings })
  claim @settings.size == old @settings.size
  claim every at, was in old @settings {
    @settings[at].values == was.values and (at == setting or @settings[at].name == was.name)
  }

  var taken = @settings.map(other => other.name)
  _ = taken.remove(setting)
  @settings[setting].name = checked_name(name, taken)
}

pub fn Plan.rename_value(edit self, value: Value, name: Str) {
  require @has_value(value)

  // Nothing but that name changes.
  claim identical(self, Plan { ..old self, settings: @settings })
  claim @settings.size == old @settings.size
  claim every at, was in old @settings {
    now = @settings[at]
    now.name == was.name
      and now.values
        == if at == value.setting {
          was.values.with_item_at(value.index, @name_of(value))
        } else {
          was.values
        }
  }

  var taken = copy @settings[value.setting].values
  _ = taken.remove(value.index)
  @settings[value.setting].values[value.index] = checked_name(name, taken)
}
