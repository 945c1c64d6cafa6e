import ./helpers { client, pair }

test "a pair can be allowed again" {
  var plan = client()
  plan.allow(pair("B_A"))
  expect plan == client(forbidden: [])
}
