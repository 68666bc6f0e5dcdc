import ./helpers { at, span }

fn first_day(receivers: [List<Span>], doubts: [Moment] = [], until: Duration = 1000h) -> Span? {
  find(at(0h), at(until), receivers.map(spans => Coverage(spans)), doubts)
}

test "a silence takes a whole day of listening" {
  expect first_day([[span(-1h, 24h)]]) == span(0h, 24h)
  expect first_day([[span(-1h, 24h - 1ms)]]) is none
  expect first_day([[span(-1h, 48h)]], until: 24h) is none
}

test "the day starts again after an outage or a doubt" {
  expect first_day([[span(0h, 23h), span(23h + 1s, 99h)]]) == span(23h + 1s, 47h + 1s)
  expect first_day([[span(0h, 99h)]], [at(5h), at(28h)]) == span(28h + 1us, 52h + 1us)
}

test "a receiver that's off every night never hears a silence" {
  expect first_day([List.filled_by(30, day => span(24h * day, 24h * day + 14h))]) is none
}

type Hour = u8 where it < 100

test "finds the same day as trying each hour does" (outages: [[Hour; 3]; 2]) {
  receivers = outages.map(offline => {
    edges = [-1] + Set.of(offline.map(hour => Int(hour))).keys().sorted() + [100]
    List.filled_by(edges.size - 1, i => span(1h * (edges[i] + 1), 1h * edges[i + 1]))
  })

  is_clear = List.filled_by(77, start => {
    outages.all(offline => offline.all(hour => hour < start or hour >= start + 24))
  })

  expect first_day(receivers)
    == is_clear.find(true).map(start => span(1h * start, 1h * start + 24h))
}
