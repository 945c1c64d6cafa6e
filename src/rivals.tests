import random
import ./helpers

test "two values are rivals just when their pair is forbidden" (seed: u64) {
  var rng = random.new(seed)
  rules = helpers.random_rules(edit rng)
  all = of_each_value(rules.forbidden)
  for a in rules.values() {
    for b in rules.values() {
      expect (all.get(a) is some(found) and found.has(b)) == rules.forbids(a, b)
    }
  }
}
