test "headings are counted clockwise from north, without the points that nobody took" {
  expect describe_headings([225, 180, 350, 200, 90, 10, 170]) == " headings=N:2,E:1,S:3,SW:1"
  expect describe_headings([]) == ""
}

test "a median is only rounded as it's printed" {
  expect hours(54s) == "0.01" and hours(54s + 1us) == "0.02"
  expect median_hours(Median { lower: 54s, upper: 54s }) == "0.01"
  expect median_hours(Median { lower: 54s, upper: 54s + 1us }) == "0.02"
}
