import random
import ./helpers { client }

const settings = `"settings":[{"name":"A","values":["x"]},{"name":"B","values":["y"]}]`

fn refusal(members: Str) -> Text {
  _ = decode("\{{members}}") catch e { return e.reason }
  "accepted"
}

test "the file names each value, and says who chose it" {
  expect encode(client(["B_b"])).words().list().join("")
    == `{"settings":[`
      + `{"name":"Device","values":["Pixel","iPhone"]},`
      + `{"name":"Language","values":["Telugu","Hindi","Urdu"]},`
      + `{"name":"Payment","values":["UPI","Card"]}],`
      + `"forbidden":[{"Device":"iPhone","Payment":"UPI"}],`
      + `"rows":[{"typed":{"Device":"iPhone"},"filled":{"Payment":"Card"}}]}`
}

test "a plan reads back as it was" (seed: u64, name: Text) {
  var rng = random.new(seed)
  rules = helpers.random_rules(edit rng)
  rows = List.filled_by(4, _ => helpers.random_row(edit rng, rules))
  var plan = helpers.with_rows(helpers.plan_with(rules), rows)
  plan.rename_setting(0, name) catch BadName(_) {}
  plan.rename_value(Value { setting: 1, index: 0 }, name) catch BadName(_) {}
  expect decode(encode(plan)) == plan
}

test "a file that makes no sense is refused, with the reason" {
  expect refusal(settings) == "accepted"
  expect refusal(settings + `,"forbidden":[{"A":"x"}]`) == "a forbidden pair needs two settings"
  expect refusal(settings + `,"forbidden":[{"A":"x","C":"y"}]`) == `there's no setting "C"`
  expect refusal(settings + `,"rows":[{"typed":{"A":"y"}}]`) == `A has no value "y"`
  expect refusal(settings + `,"rows":[{"typed":{"A":"x"},"filled":{"A":"x"}}]`)
    == "row 1 has two values for one setting"
  expect refusal(`"settings":[{"name":"A","values":["x","X"]}]`)
    == `"X": that name is already in use`
  expect refusal(`"settings":[{"name":"A","values":[]},{"name":"A","values":[]}]`)
    == `"A": that name is already in use`
}

test "nothing in a file is dropped unread" {
  expect refusal(settings + `,"owner":"Asha"`).contains("isn't known to this version")
  expect refusal(settings + `,"rows":[{"typed":{"A":"x","A":"x"}}]`) != "accepted"
}

test "a row's result is saved with it, and a row that has none has no such field" {
  saved = encode(helpers.covered_client("yn")).words().list().join("")
  expect saved.contains(`"UPI"},"filled":{},"result":"passed"}`)
  expect saved.contains(`"Card"},"filled":{},"result":"failed"}`)
  expect saved.count("result") == 2
}

test "results read back, also on rows that are partial or forbidden" (seed: u64) {
  var rng = random.new(seed)
  plan = helpers.random_marked_plan(edit rng)
  expect decode(encode(plan)) == plan
}

test "any other result is refused" {
  expect refusal(settings + `,"rows":[{},{"result":"maybe"}]`)
    == `row 2's result is "maybe", and not "passed" or "failed"`

  other = each("null", `""`, `"Passed"`, `"not run"`, "true", "1", `["passed"]`, `{"passed":[]}`)
  expect refusal(settings + `,"rows":[{"result":` + other + "}]").contains("result")
}
