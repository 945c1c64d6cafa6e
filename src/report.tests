import ./helpers { client, pair, pair_set }

fn statuses(plan: Plan) -> List<Status> { Report.of(plan).rows.map(row => row.status) }

test "each row has a status" {
  plan = client(["AAA", "BAA", "AA_", "_B_", "BB_"], forbidden: ["B_A", "_BB"])
  expect statuses(plan) == [:needed, :forbidden(pair("B_A")), :redundant, :no_pairs, :dead_end]
}

test "the total leaves out forbidden pairs" {
  report = Report.of(client(["AAA", "BAA"]))
  expect report.covered_count == 3 and report.pair_count() == 15
}

test "a pair that no whole test can hold is uncovered, and marked" {
  report = Report.of(client(forbidden: ["B_A", "_BB"]))
  expect report.impossible == pair_set(["BB"]) and report.uncovered.has(pair("BB"))
  expect report.is_fully_searched
}

test "an empty plan has nothing to cover" { expect Report.of(Plan.new()).pair_count() == 0 }

test "a search that runs out of steps says so, and calls nothing impossible" {
  report = Report.of(helpers.plan_with(helpers.pigeonholes(12)))
  expect not report.is_fully_searched and report.impossible.is_empty()
}
