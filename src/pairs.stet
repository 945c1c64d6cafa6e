// Values, pairs of them, and the rows that hold them. Names are kept elsewhere, in the plan.

// One value of one setting, each by its position.
pub data Value { setting: Size, index: Size }

// Values of two different settings. They're in order, so a pair can be written in only one way.
pub data Pair { first: Value, second: Value } where first.setting < second.setting

// A cell that isn't blank has the index of one of its setting's values, and says who chose it.
pub type Cell = blank | typed(Size) | filled(Size)

// One test, with a cell for each setting.
pub type Row = List<Cell>

pub spec fn holds_value(row: [Cell], value: Value) -> Bool {
  value.setting < row.size and match row[value.setting] {
    :blank => false
    :typed(index) | :filled(index) => index == value.index
  }
}

pub spec fn holds(row: [Cell], pair: Pair) -> Bool {
  holds_value(row, pair.first) and holds_value(row, pair.second)
}

pub spec fn is_allowed(row: [Cell], forbidden: Set<Pair>) -> Bool {
  every pair in forbidden { not holds(row, pair) }
}

// Returns none for two values of one setting, which no row can hold together.
pub fn Pair.between(a: Value, b: Value) -> Pair? {
  if a.setting == b.setting { return none }
  if a.setting < b.setting { Pair { first: a, second: b } } else { Pair { first: b, second: a } }
}

// Pairs are listed in this order.
pub fn Pair.position(self) -> (Size, Size, Size, Size) {
  (@first.setting, @first.index, @second.setting, @second.index)
}

pub fn has_both(pairs: Set<Pair>, a: Value, b: Value) -> Bool {
  Pair.between(a, b) is some(pair) and pairs.has(pair)
}

pub fn Cell.index(self) -> Size? {
  match self {
    :blank => none
    :typed(index) | :filled(index) => index
  }
}

pub fn blank_row(setting_count: Size) -> Row { List.filled(setting_count, Cell.blank) }

pub fn value_at(row: [Cell], setting: Size) -> Value? {
  cell = try row.get(setting)
  Value { setting, index: try cell.index() }
}

pub fn has_pair(row: [Cell], pair: Pair) -> Bool {
  claim result == holds(row, pair)

  value_at(row, pair.first.setting) == pair.first
    and value_at(row, pair.second.setting) == pair.second
}

pub fn has_any_pair(row: [Cell], all: Set<Pair>) -> Bool {
  claim result == any pair in all { holds(row, pair) }

  values = values_in(row)
  values.any(first => values.any(second => {
    first.setting < second.setting and all.has(Pair { first, second })
  }))
}

pub fn values_in(row: [Cell]) -> List<Value> {
  claim every value: Value { result.has(value) == holds_value(row, value) }

  var values = List<Value>()
  for setting in 0..row.size {
    if value_at(row, setting) is some(value) { values.push(value) }
  }

  values
}

// Returns every pair that can be made from these values. Hashing them into a Set would take much of
// an edit's time.
pub fn pairs_among(values: [Value]) -> List<Pair> {
  claim every pair: Pair {
    result.has(pair) == (values.has(pair.first) and values.has(pair.second))
  }

  var found = List<Pair>()
  for i, first in values {
    for j, second in values {
      invariant every pair: Pair {
        found.has(pair)
          == ((values[..i].has(pair.first) and values.has(pair.second))
            or (pair.first == first and values[..j].has(pair.second)))
      }

      if first.setting < second.setting { found.push(Pair { first, second }) }
    }
  }

  found
}

pub fn forbidden_pair_in(row: [Cell], forbidden: Set<Pair>) -> Pair? {
  claim (result is none) == is_allowed(row, forbidden)
  claim if result is some(pair) { forbidden.has(pair) and holds(row, pair) }

  for pair in forbidden {
    if has_pair(row, pair) { return pair }
  }

  none
}
