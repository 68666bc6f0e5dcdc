import ./helpers { at, span }

type Minute = u8 where it < 20

test "listening adds up minute by minute, whatever the order and overlap" (
  reports: [(Minute, Minute)],
  first: Minute,
  last: Minute,
) {
  var state = State {}, minutes = Set<u8>()
  state.add_listening("other", span(0m, 20m))
  for (one, another) in reports {
    (from, to) = (min(one, another), max(one, another) + 1)
    state.add_listening("dune", span(1m * from, 1m * to))
    for minute in from..to { minutes.add(minute) }
  }

  (from, to) = (min(first, last), max(first, last) + 1)
  heard = minutes.count(minute => from <= minute < to)
  coverage = state.coverage("dune")
  expect coverage.time_in(span(1m * from, 1m * to)) == 1m * heard
  expect coverage.covers(span(1m * from, 1m * to)) == (heard == to - from)
}

fn state_after(reports: [Report]) -> State {
  var state = State {}
  state.register("cape", :site(Site { latitude: 38.9, longitude: -74.9 }))
  state.register("dune", :receiver(Receiver { site: "cape" }))
  for report in reports { state.add_report("dune", report, now: at(24h)) }
  state
}

test "reports that are repeated or reordered leave the same detections" (
  heard: [(Minute, Reception)],
) {
  reports = heard.map(((minute, reception)) => Report {
    span: span(1m * minute, 1m * minute + 1m),
    detections: [Detection { code: 42, at: at(1m * minute), reception }],
  })

  saved = state_after(reports).detections_of(42, "dune")
  expect state_after(reports.reversed() + reports).detections_of(42, "dune") == saved
  expect saved.map(pulse => pulse.at) == Set.of(heard.map(each => at(1m * each.0))).keys().sorted()
  for (minute, reception) in heard {
    expect saved.any(
      pulse => pulse.at == at(1m * minute) and pulse.reception.signal >= reception.signal
    )
  }
}

test "a report may end up to a minute ahead, and have detections at both of its ends" {
  reception = Reception { signal: -80, antenna: none }
  detections = [0h, 24h + 1m].map(time => Detection { code: 42, at: at(time), reception })
  state = state_after([Report { span: span(0h, 24h + 1m), detections }])
  expect state.detections_of(42, "dune").size == 2 and state.detections_of(43, "dune") == []
  expect state_after([Report { span: span(0h, 24h + 1m + 1us), detections }]) fails :future
  expect state_after([Report { span: span(1us, 24h + 1m), detections }]) fails :outside
}

data Correction { is_ignoring: Bool, at_pier: Bool, one: Minute, another: Minute }

test "what's ignored adds up and is taken back minute by minute, in the fewest windows" (
  corrections: [Correction],
) {
  var state = state_after([]), minutes = Set<(Text, Int)>()
  state.register("pier", :receiver(Receiver { site: "cape" }))
  for each in corrections {
    receiver: Name = if each.at_pier { "pier" } else { "dune" }
    (from, to) = (Int(min(each.one, each.another)), Int(max(each.one, each.another)) + 1)
    window = Window { from: at(1m * from), to: at(1m * to) }
    if each.is_ignoring {
      state.ignore(receiver, window)
      for minute in from..to { minutes.add((receiver, minute)) }
    } else {
      state.unignore(receiver, window)
      for minute in from..to { minutes.swap_remove((receiver, minute)) }
    }
  }

  receiver: Name = each("dune", "pier")
  edges = List
    .filled_by(21, i => i)
    .filter(minute => minutes.has((receiver, minute)) != minutes.has((receiver, minute - 1)))
  expect state.ignored_at(receiver).windows
    == edges.chunks(2).map(ends => Window { from: at(1m * ends[0]), to: at(1m * ends[1]) })
}
