import random
import ./helpers { row }

test "the search gives up on a hard row, but not on an easy one or a whole one" {
  rules = helpers.pigeonholes_with_spare()
  expect Verdict.of(row("A___________B"), rules) is :no_coverage(:not_checked)
  expect Verdict.of(row("ACDEFGHI____B"), rules) is :no_coverage(:dead_end)
  expect Verdict.of(row(each("A___________M", "ABCDEFGHIJKLM")), rules) is :runnable
}

test "no row goes unchecked with 30 settings of 10 values and 300 forbidden pairs" {
  var rng = random.new(each(1, 2, 3))
  var rules = Rules { sizes: List.filled(30, Size(10)), forbidden: Set() }
  var drawn = pairs.pairs_among(rules.values())
  rng.shuffle(edit drawn)
  rules.forbidden = Set.of(drawn[..300])
  for both in drawn[300..400] {
    var cells = pairs.blank_row(30)
    for value in [both.first, both.second] { cells[value.setting] = :typed(value.index) }
    expect Verdict.of(cells, rules) is :runnable
  }
}
