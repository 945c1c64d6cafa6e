import random
import ./helpers { covered_client, pair, pair_set }

fn findings_of(plan: Plan) -> Findings {
  Findings.of(plan, verdict.of_each(plan.rows, plan.rules()))
}

test "a passed row's pairs have passed, and a failed row's are suspect" {
  found = findings_of(covered_client("yn"))
  expect found.passed == pair_set(["AA", "A_A", "_AA"])
  expect found.suspects.keys() == [pair("AB"), pair("A_B"), pair("_BB")]
}

test "one pass outweighs any number of failures, before it or after" {
  found = findings_of(helpers.with_results(helpers.client(["AAA", "AAB", "AAA"]), "nyn"))
  expect found.suspects == pair_set(["A_A", "_AA"])
}

test "a row that earns no coverage passes no pair, and makes none suspect" {
  found =
    findings_of(helpers.with_results(helpers.stuck_client(["BBA_", "BAAA"]), each("yn", "ny")))
  expect found.passed.is_empty() and found.suspects.is_empty()
}

test "the pairs and their order agree with looking at each pair by itself" (seed: u64) {
  var rng = random.new(seed)
  plan = helpers.random_marked_plan(edit rng)
  all = pairs.pairs_among(plan.rules().values())
  passed = all.filter(both => not helpers.rows_earning(plan, both, :passed).is_empty())
  var suspects = List<Pair>()
  for count in reverse 1..plan.rows.size + 1 {
    suspects.append(all.filter(both => {
      not passed.has(both) and helpers.rows_earning(plan, both, :failed).size == count
    }))
  }

  found = findings_of(plan)
  expect found.passed == Set.of(passed) and found.suspects.keys() == suspects
}
