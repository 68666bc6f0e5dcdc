import ./helpers { at, span }

test "an outage of any length breaks the coverage" {
  coverage = Coverage([span(0h, 1h), span(1h + 1ms, 2h)])
  expect coverage.covers(span(0h, 1h)) and coverage.covers(span(90m, 2h))
  expect not coverage.covers(span(30m, 90m)) and not coverage.covers(span(90m, 2h + 1ms))
  expect coverage.time_in(span(30m, 3h)) == 90m - 1ms
}

test "a receiver is next listening at once, or when its outage ends" {
  coverage = Coverage([span(0h, 1h), span(5h, 6h)])
  expect [1h, 2h, 7h].map(time => coverage.first_listening(at(time))) == [at(1h), at(5h), none]
}

test "a receiver that never reported never listened" {
  expect not Coverage([]).covers(span(0s, 0s))
  expect Coverage([]).time_in(span(0h, 1h)) == 0s
}
