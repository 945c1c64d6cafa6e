import random
import ./helpers { client, pair, pair_set }

fn statuses(plan: Plan) -> List<Status> { Report.of(plan).rows.map(row => row.status) }

test "each row has a status" {
  plan = client(["AAA", "BAA", "AA_", "_B_", "BB_"], forbidden: ["B_A", "_BB"])
  expect statuses(plan) == [
    :needed,
    :no_coverage(:forbidden(pair("B_A"))),
    :redundant,
    :no_pairs,
    :no_coverage(:dead_end),
  ]
}

test "the total leaves out forbidden pairs" {
  report = Report.of(client(["AAA", "BAA"]))
  expect report.covered_count == 3 and report.pair_count() == 15
}

test "a pair that no whole test can hold is uncovered, and marked" {
  report = Report.of(client(forbidden: ["B_A", "_BB"]))
  expect report.impossible == pair_set(["BB"]) and report.uncovered.has(pair("BB"))
  expect report.is_fully_searched
}

test "an empty plan has nothing to cover" { expect Report.of(Plan.new()).pair_count() == 0 }

test "a search that runs out of steps says so, and calls nothing impossible" {
  report = Report.of(helpers.plan_with(helpers.pigeonholes(12)))
  expect not report.is_fully_searched and report.impossible.is_empty()
}

test "the labels agree with a list of every whole test" (seed: u64) {
  var rng = random.new(seed)
  plan = helpers.random_plan(edit rng)
  report = Report.of(plan)
  wholes = helpers.all_completions(pairs.blank_row(plan.settings.size), plan.rules())
  expect report.is_fully_searched
  expect report.impossible
    == report.uncovered.filter(both => not wholes.any(whole => pairs.has_pair(whole, both)))
  for at, row in report.rows {
    is_stuck = helpers.all_completions(plan.rows[at], plan.rules()).is_empty()
    expect (row.status is :no_coverage(:dead_end | :forbidden(_))) == is_stuck
  }
}

test "a pair is covered just when a row that could be run holds it" (seed: u64) {
  var rng = random.new(seed)
  plan = helpers.random_plan(edit rng)
  report = Report.of(plan)
  runnable = plan.rows.filter(row => not helpers.all_completions(row, plan.rules()).is_empty())
  for both in Set.of(pairs.pairs_among(plan.rules().values())).difference(plan.forbidden) {
    expect report.uncovered.has(both) == not runnable.any(row => pairs.has_pair(row, both))
  }
}

test "fifty rows that the search gives up on earn nothing, and cost an easy row nothing" {
  var rows = List.filled(each(50, 49), helpers.row("A___________B"))
  easy = if each(true, false) { rows.size } else { 0 }
  rows.insert(easy, helpers.row("A___________M"))
  report = Report.of(helpers.with_rows(helpers.plan_with(helpers.pigeonholes_with_spare()), rows))
  expect report.summary().starts_with("1 of 10440 pairs covered")
  for at, reported in report.rows {
    expect reported
      == if at == easy {
        RowReport { status: :needed, own_pairs: pair_set(["A___________M"]) }
      } else {
        RowReport { status: :no_coverage(:not_checked), own_pairs: Set() }
      }
  }
}

test "a row isn't called redundant if it has a result or holds a suspect pair" {
  plan = client(["AAA", "AAA", "AA_", "BBB", "BBB", "BB_"])
  expect statuses(plan).all(status => status is :redundant)
  expect statuses(helpers.with_results(plan, "y__n"))
    == [:record, :redundant, :redundant, :record, :holds_suspect, :holds_suspect]
}

test "results change no coverage, no row's own pairs, no total and no filling" (seed: u64) {
  var rng = random.new(seed)
  var marked = helpers.random_marked_plan(edit rng)
  var plain = helpers.with_rows(helpers.plan_with(marked.rules()), marked.rows)
  (with_results, without_results) = (Report.of(marked), Report.of(plain))
  expect with_results.summary() == without_results.summary()
  expect with_results.uncovered == without_results.uncovered
  for at, row in with_results.rows { expect row.own_pairs == without_results.rows[at].own_pairs }

  marked.add_row()
  plain.add_row()
  marked.fill_row(10) catch _ {}
  plain.fill_row(10) catch _ {}
  expect marked.rows == plain.rows
}
