// Which values each value can't go with, in a form that's quick for a search to look up.
import ./pairs { Pair, Value }

pub spec fn clashes(a: Value, b: Value, forbidden: Set<Pair>) -> Bool {
  any pair in forbidden {
    (pair.first == a and pair.second == b) or (pair.first == b and pair.second == a)
  }
}

// The values that one value can't go with. This lists their indexes under each setting, since
// hashing a pair for each lookup would take most of a search's time.
pub type Rivals { by_setting: List<List<Size>> = [] }

pub fn Rivals.has(self, value: Value) -> Bool {
  value.setting < @by_setting.size and @by_setting[value.setting].has(value.index)
}

fn Rivals.add(edit self, value: Value) {
  claim every other: Value { @has(other) == (other == value or (old self).has(other)) }

  @by_setting.grow_to(value.setting + 1, [])
  @by_setting[value.setting].push(value.index)
}

pub spec fn lists_every_clash(all: Map<Value, Rivals>, forbidden: Set<Pair>) -> Bool {
  every a: Value {
    every b: Value {
      (all.get(a) is some(found) and found.has(b)) == clashes(a, b, forbidden)
    }
  }
}

// A value that goes with everything has no entry.
pub fn of_each_value(forbidden: Set<Pair>) -> Map<Value, Rivals> {
  claim lists_every_clash(result, forbidden)

  var all = Map<Value, Rivals>()
  for pair in forbidden {
    invariant every a: Value {
      every b: Value {
        (all.get(a) is some(found) and found.has(b)) == any done in forbidden {
          not _rest.has(done)
            and ((done.first == a and done.second == b) or (done.first == b and done.second == a))
        }
      }
    }

    all.get_or_insert(pair.first, Rivals {}).add(pair.second)
    all.get_or_insert(pair.second, Rivals {}).add(pair.first)
  }

  all
}
