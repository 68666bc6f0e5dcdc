import ./helpers { at, span }

fn ignoring(times: [(Duration, Duration)]) -> Ignored {
  Ignored(times.map(((from, to)) => Window { from: at(from), to: at(to) }))
}

test "a window has its start, but not its end" {
  ignored = ignoring([(1h, 2h), (3h, 4h)])
  expect [1h, 2h - 1us, 3h].all(time => ignored.has(at(time)))
  expect not [1h - 1us, 2h, 4h].any(time => ignored.has(at(time)))
  expect ignored.cut_from(Coverage([span(0h, 4h)])).spans
    == [span(0h, 1h - 1us), span(2h, 3h - 1us), span(4h, 4h)]
}

type Instant = u8 where it < 16

// The times are only microseconds apart, so that every kind of tie comes up.
fn pairs(edges: [Instant]) -> List<(Duration, Duration)> {
  times = Set.of(edges).keys().sorted().map(edge => 1us * edge)
  List.filled_by(times.size / 2, i => (times[2 * i], times[2 * i + 1]))
}

test "an instant is left just if it was reported and isn't ignored" (
  listened: [Instant],
  fooled: [Instant],
) {
  reported = Coverage(pairs(listened).map(((from, to)) => span(from, to)))
  left = ignoring(pairs(fooled)).cut_from(reported)
  for i in 0..16 {
    now = 1us * i
    is_ignored = pairs(fooled).any(((from, to)) => from <= now < to)
    expect ignoring(pairs(fooled)).has(at(now)) == is_ignored
    expect left.covers(span(now, now)) == (reported.covers(span(now, now)) and not is_ignored)
  }
}
