// The JSON in which a plan is saved. It refers to values by name, so people can read and edit it.
import json { Json }
import ./pairs { Cell, Pair, Value }
import ./plan { BadName, Plan, Result }

// From the names of settings to the names of values.
type Choices = Map<Text, Text>

data SavedSetting is Json { name: Text, values: List<Text> }
data SavedRow { typed: Choices = Map(), filled: Choices = Map(), result: Text? = none }

SavedRow is Json { null_is_none = false }

data Saved {
  settings: List<SavedSetting>,
  forbidden: List<Choices> = [],
  rows: List<SavedRow> = [],
}

Saved is Json { is_saved = true }

pub data Invalid { reason: Text }

pub fn encode(plan: Plan) -> Text {
  saved = Saved {
    settings: plan.settings.map(setting => SavedSetting {
      name: setting.name,
      values: setting.values,
    }),
    forbidden: plan.forbidden.map(pair => choices_of(plan, [pair.first, pair.second])),
    rows: List.filled_by(plan.rows.size, at => saved_row(plan, at)),
  }

  json.pretty(json.encode(saved)) + "\n"
}

fn saved_row(plan: Plan, at: Size) -> SavedRow {
  row = plan.rows[at]
  values = pairs.values_in(row)
  SavedRow {
    typed: choices_of(plan, values.filter(value => row[value.setting] is :typed(_))),
    filled: choices_of(plan, values.filter(value => row[value.setting] is :filled(_))),
    result: plan.results[at].map(given => "{given.name}"),
  }
}

fn choices_of(plan: Plan, values: [Value]) -> Choices {
  var choices = Map<Text, Text>()
  for value in values {
    choices[plan.settings[value.setting].name] = plan.name_of(value)
  }

  choices
}

// Everything is entered again through the plan's own methods, so it's checked as if it were typed,
// except that a row needn't be whole to keep its result.
pub fn decode(bytes: [u8]) -> Plan {
  saved = json.decode_saved<Saved>(bytes) catch e { fail Invalid { reason: "{e}" } }
  var plan = Plan.new()
  for at, setting in saved.settings {
    plan.add_setting(setting.name) catch e { fail bad_name(setting.name, e) }
    for name in setting.values {
      plan.add_value(at, name) catch e { fail bad_name(name, e) }
    }
  }

  for choices in saved.forbidden {
    [a, b] = values_of(plan, choices)
      else fail Invalid { reason: "a forbidden pair needs two settings" }
    plan.forbid(Pair.between(a, b) else panic("a Map's keys differ"))
  }

  for at, row in saved.rows {
    if row.typed.any((setting, _) => row.filled.has(setting)) {
      fail Invalid { reason: "row {at + 1} has two values for one setting" }
    }

    plan.add_row()
    for value in values_of(plan, row.typed) {
      plan.set_cell(at, value.setting, :typed(value.index))
    }

    for value in values_of(plan, row.filled) {
      plan.set_cell(at, value.setting, :filled(value.index))
    }

    if row.result is some(name) {
      given = Result.from_name(name) else fail Invalid {
        reason: "row {at + 1}'s result is {json.quote(name)}, and not \"passed\" or \"failed\"",
      }

      plan.restore_result(at, given)
    }
  }

  plan
}

fn bad_name(name: Str, problem: BadName) -> Invalid {
  Invalid { reason: "{json.quote(name)}: {problem.message}" }
}

fn values_of(plan: Plan, choices: Choices) -> List<Value> {
  choices.map((setting_name, name) => {
    setting = plan.settings.find_where(each => each.name == setting_name)
      else fail Invalid { reason: "there's no setting {json.quote(setting_name)}" }
    index = plan.settings[setting].values.find(name)
      else fail Invalid { reason: "{setting_name} has no value {json.quote(name)}" }
    Value { setting, index }
  })
}
