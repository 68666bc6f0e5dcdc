import ./helpers { span }

type Minute = u8 where it < 20

test "listening adds up minute by minute, whatever the order and overlap" (
  reports: [(Minute, Minute)],
  first: Minute,
  last: Minute,
) {
  var state = State {}, minutes = Set<u8>()
  state.add_listening("other", span(0m, 20m))
  for (one, another) in reports {
    (from, to) = (min(one, another), max(one, another) + 1)
    state.add_listening("dune", span(1m * from, 1m * to))
    for minute in from..to { minutes.add(minute) }
  }

  (from, to) = (min(first, last), max(first, last) + 1)
  heard = minutes.count(minute => from <= minute < to)
  coverage = state.coverage("dune")
  expect coverage.time_in(span(1m * from, 1m * to)) == 1m * heard
  expect coverage.covers(span(1m * from, 1m * to)) == (heard == to - from)
}
