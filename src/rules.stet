// What a test may hold, and a search for whether a partial one can be completed.
import ./pairs { Pair, Value }

pub data Rules {
  // How many values each setting has.
  sizes: List<Size>,
  forbidden: Set<Pair>,
}

pub fn Rules.values_of(self, setting: Size) -> List<Value> {
  List.filled_by(@sizes[setting], index => Value { setting, index })
}

pub spec fn is_listed(value: Value, sizes: [Size]) -> Bool {
  value.setting < sizes.size and value.index < sizes[value.setting]
}

pub fn Rules.values(self) -> List<Value> {
  claim every value: Value { result.has(value) == is_listed(value, @sizes) }

  var values = List<Value>()
  for setting, size in @sizes {
    for index in 0..size {
      invariant every value: Value {
        values.has(value)
          == ((value.setting < setting and is_listed(value, @sizes))
            or (value.setting == setting and value.index < index))
      }

      values.push(Value { setting, index })
    }
  }

  values
}

pub fn Rules.forbids(self, a: Value, b: Value) -> Bool { pairs.has_both(@forbidden, a, b) }

// Forbidden pairs can pose any graph-coloring problem, so a search that had no limit could freeze
// the screen for years. This says that it stopped without an answer.
pub data OutOfSteps {}

pub type Search {
  rules: read Rules,
  // The values of each setting that could be left with none. The other settings have a value that
  // goes with everything, so they needn't be searched.
  at_risk: List<List<Value>>,
  steps_left: Int,
}

// All of the search's calls share `max_steps`. A step is about one lookup of a pair.
pub fn Search.new(rules: Rules, max_steps: Int) -> Search {
  var restricted = Set<Value>()
  for pair in rules.forbidden { restricted.extend([pair.first, pair.second]) }

  var at_risk = List.filled_by(rules.sizes.size, setting => rules.values_of(setting))
  at_risk.retain(values => not values.is_empty() and values.all(value => restricted.has(value)))
  Search { rules, at_risk, steps_left: max_steps }
}

// Says whether every other setting can be given a value without making a forbidden pair. It doesn't
// look for one among the chosen values, and it skips a setting that has no values.
pub fn Search.can_complete(edit self, chosen: [Value]) -> Bool {
  open = @at_risk.filter(values => not chosen.any(value => value.setting == values[0].setting))
  @can_choose(@narrowed(open, chosen))
}

// Says whether one value can be chosen from each list.
fn Search.can_choose(edit self, take options: List<List<Value>>) -> Bool {
  shortest = options.find_min_by(values => values.size) else return true
  values = options.remove(shortest)
  for value in values {
    rest = @narrowed(options, [value])

    // No other value could do better than one that rules nothing out.
    if rest == options { return @can_choose(rest) }
    if @can_choose(rest) { return true }
  }

  false
}

// Returns the options that go with all of the chosen values.
fn Search.narrowed(edit self, options: [List<Value>], chosen: [Value]) -> List<List<Value>> {
  @steps_left -= options.sum(values => values.size) * chosen.size
  if @steps_left < 0 { fail OutOfSteps {} }
  options.map(
    values => values.filter(value => not chosen.any(other => @rules.forbids(value, other)))
  )
}
