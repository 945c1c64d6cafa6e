test "a whole name comes before those that start with it, and then those that contain it" {
  choices = ["Old iOS 1", "iOS 17", "Android", "iOS 1"].map(name => Choice { name })
  expect matching(choices, "ios 1") == [3, 1, 0]
  expect matching(choices, "") == [0, 1, 2, 3]
}
