import random
import ./helpers { client, covered_client }

fn csv_lines(plan: Plan) -> List<Text> {
  to_csv(plan).trim_prefix(byte_order_mark).lines().map(line => "{line}")
}

test "the export has every test, and then the uncovered pairs" {
  plan = client(["AAA", "BaB", "BAA", "AA_", "BB_", "AcB", "_CA"], forbidden: ["B_A", "_BB"])
  expect csv_lines(plan).join("\n") == """
    Test,Device,Language,Payment,Pairs only it covers,Note,Result
    1,Pixel,Telugu,UPI,2,,
    2,iPhone,Telugu,Card,3,,
    "3","iPhone","Telugu","UPI","0","forbidden: Device=iPhone + Payment=UPI",""
    4,Pixel,Telugu,,0,partial and redundant,
    5,iPhone,Hindi,,0,can't be completed,
    6,Pixel,Urdu,Card,3,,
    7,,Urdu,UPI,1,partial,

    Uncovered pair,Setting,Value,Other setting,Other value,Note
    1,Device,Pixel,Language,Hindi,
    2,Device,iPhone,Language,Hindi,impossible
    3,Device,iPhone,Language,Urdu,
    4,Language,Hindi,Payment,UPI,
    """
}

test "an impossible pair is exported with a note" {
  lines = csv_lines(client(forbidden: ["B_A", "_BB"]))
  expect lines.filter(line => line.ends_with("impossible"))
    == ["7,Device,iPhone,Language,Hindi,impossible"]
}

test "it says so when no pair is uncovered" { expect csv_lines(Plan.new()).last() == "none" }

test "a spreadsheet doesn't split a name, run it or round it" {
  var plan = client(["AAA"])
  for setting, name in ["Tab \"S9\", 5G", "=1+1", "1.10"] {
    plan.rename_value(pairs.Value { setting, index: 0 }, name)
  }

  expect csv.rows(csv_lines(plan)[1], ',')
    == [["1", "Tab \"S9\", 5G", "'=1+1", "'1.10", "3", "", ""]]
}

test "a name that has a formula after a comma gets its ' inside" {
  var plan = helpers.started_client()
  plan.rename_value(pairs.Value { setting: 1, index: 1 }, "Hindi,+English")
  expect csv_lines(plan)[2] == `"2","Pixel 7","Hindi,'+English","UPI","2","",""`
}

// This reads only the sheet, as the client would.
test "each allowed pair is in a test that can count, or is listed, and not both" (seed: u64) {
  var rng = random.new(seed)
  rules = helpers.random_rules(edit rng)
  plan = helpers.with_rows(
    helpers.plan_with(rules),
    List.filled_by(6, _ => helpers.random_row(edit rng, rules)),
  )
  cells = csv.rows(to_csv(plan), ',')
  tests = cells[1..7].filter(
    line => not line[6].starts_with("forbidden") and line[6] != "can't be completed"
  )
  for both in pairs.pairs_among(rules.values()) {
    (a, b) = (both.first, both.second)
    is_tested =
      tests.any(line => line[1 + a.setting] == "v{a.index}" and line[1 + b.setting] == "v{b.index}")
    is_listed = cells[7..].any(
      line => line.join(",").contains(",S{a.setting},v{a.index},S{b.setting},v{b.index},")
    )
    expect [is_tested, is_listed, rules.forbidden.has(both)].count(is_so => is_so) == 1
  }
}

test "a test isn't called partial for a setting that has no values" {
  var plan = client(["AAA", "AAA", "BBB", "AC_"])
  plan.add_setting("Network")
  expect csv.rows(to_csv(plan), ',')[1..5].map(line => line[6])
    == ["redundant", "redundant", "", "partial"]
}

// No whole test exists, but the search can't find that out in time.
test "a row that the search gave up on says so, and so does the heading of the pairs" {
  plan = helpers.with_rows(helpers.plan_with(helpers.pigeonholes(12)), [helpers.row("AB")])
  lines = csv_lines(plan)
  expect lines[0].ends_with(",Note,Result")
  expect lines[1].ends_with(",0,not checked,")
  expect lines[3].ends_with(",Note (the search stopped early: more pairs may be impossible)")
}

test "the pairs of a row that can't be completed are listed as uncovered" {
  lines = csv_lines(helpers.stuck_client())
  expect lines[1] == "1,iPhone,Hindi,4G,,0,can't be completed,"
  expect lines[4..].size == 22
  expect lines.filter(line => line.ends_with("impossible"))
    == ["8,Device,iPhone,Language,Hindi,impossible"]
}

test "a row that shares its pair with one that can't be completed is just partial" {
  expect csv_lines(helpers.stuck_client(["BBA_", "_BA_"]))[2] == "2,,Hindi,4G,,1,partial,"
}

test "once a test has a result, the covered pairs that haven't passed come last" {
  expect csv_lines(covered_client("yn")).join("\n") == """
    Test,Device,Language,Payment,Pairs only it covers,Note,Result
    1,Pixel,Telugu,UPI,3,,passed
    2,Pixel,Hindi,Card,3,,failed
    3,iPhone,Telugu,Card,3,,
    4,iPhone,Hindi,UPI,3,,

    Uncovered pair,Setting,Value,Other setting,Other value,Note
    none

    Pair not passed,Setting,Value,Other setting,Other value,Note
    1,Device,Pixel,Language,Hindi,suspect
    2,Device,Pixel,Payment,Card,suspect
    3,Device,iPhone,Language,Telugu,not run
    4,Device,iPhone,Language,Hindi,not run
    5,Device,iPhone,Payment,UPI,not run
    6,Device,iPhone,Payment,Card,not run
    7,Language,Telugu,Payment,Card,not run
    8,Language,Hindi,Payment,UPI,not run
    9,Language,Hindi,Payment,Card,suspect
    """
}

test "it says so when every covered pair has passed" {
  var plan = covered_client("yyyy")
  plan.add_row()
  for setting, cell in helpers.row("AAB") { plan.set_cell(4, setting, cell) }
  plan.mark(4, :failed)
  lines = csv_lines(plan)
  expect lines[5] == "5,Pixel,Telugu,Card,0,,failed"
  expect lines[9..] == ["", "Pair not passed,Setting,Value,Other setting,Other value,Note", "none"]
}

test "the third table is there even if the only result is on a row that earns nothing" {
  lines = csv_lines(helpers.with_results(client(["BAA", "AA_"]), "y"))
  expect lines.last() == "1,Device,Pixel,Language,Telugu,not run"
}

test "each pair that's neither forbidden nor passed is listed just once" (seed: u64) {
  var rng = random.new(seed)
  plan = helpers.random_marked_plan(edit rng)
  if not plan.has_results() { return }

  lists = csv_lines(plan)[plan.rows.size + 1..]
  for both in pairs.pairs_among(plan.rules().values()) {
    (a, b) = (both.first, both.second)
    found = lists.filter(line => line.contains(",S{a.setting},v{a.index},S{b.setting},v{b.index},"))
    if plan.forbidden.has(both) or not helpers.rows_earning(plan, both, :passed).is_empty() {
      expect found.is_empty()
    } else {
      expect found.size == 1
      expect found[0].ends_with(",suspect")
        == not helpers.rows_earning(plan, both, :failed).is_empty()
    }
  }
}
