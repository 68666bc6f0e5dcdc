import ./arrivals { Arrival }
import ./helpers { at, pulse, span, tag }
import ./pulses { Signal }
import ./sites { Route }

// Each has one receiver, with the same name. They're 0, 39 and 41 km north of the cape.
table Place | latitude: F64 {
  cape      | 38.0
  pond      | 38.35
  bay       | 38.37
}

// A pulse every 5 minutes, whose signals go round `signals`.
fn heard(from: Duration, to: Duration, signals: [Signal]) -> List<Pulse> {
  List.filled_by((to - from) / 5m, i => pulse(from + 5m * i, signals[i % signals.size]))
}

fn lying(from: Duration, to: Duration) -> List<Pulse> { heard(from, to, [-80]) }
fn moving(from: Duration, to: Duration) -> List<Pulse> { heard(from, to, [-65, -75, -85, -95]) }

fn watch(place: Place, pulses: List<Pulse>) -> Watch {
  position = Site { latitude: place.latitude, longitude: -75.0 }
  coverage = Coverage([span(0h, 999h)])
  Watch { receiver: place.name, site: place.name, position, coverage, pulses }
}

fn stay(place: Place, from: Duration, to: Duration, flight: Duration? = none) -> Stopover {
  route = Route { km: 100.0, bearing: 180 }
  Stopover {
    site: place.name,
    span: span(from, to),
    visits: [],
    offline: 0s,
    ending: :left,
    flight: flight.map(time => Arrival { site: "far", at: at(time), route }),
  }
}

fn fell(place: Place, since: Duration) -> Fall {
  Fall { site: place.name, receiver: place.name, since: at(since) }
}

fn fall(watches: [Watch], found: List<Stopover> = [stay(:cape, 0h, 999h)]) -> Fall? {
  apply(found, watches, tag(5m)).filter_map(each => each.fall).first()
}

test "a tag that lay still has fallen, unless it then flew from there to somewhere else" {
  watches = [watch(:cape, lying(10h, 70h))]
  found = [stay(:cape, 0h, 1h, flight: 5h), stay(:cape, 10h, 70h), stay(:pond, 0h, 9h, flight: 20h)]
  expect fall(watches, found) == fell(:cape, 10h)
  expect fall(watches, [stay(:cape, 10h, 70h, flight: 80h)]) is none
  expect fall(watches, [stay(:cape, 10h, 70h), stay(:cape, 200h, 201h, flight: 205h)]) is none
}

test "a tag that moves again for three hours in a row hasn't fallen" {
  expect fall([watch(:cape, lying(0h, 60h) + moving(60h, 63h))]) is none
  expect fall([watch(:cape, lying(0h, 60h) + moving(60h, 62h) + moving(63h, 65h))])
    == fell(:cape, 0h)
}

test "movement counts at any receiver under 40 km away" {
  cape = watch(:cape, lying(0h, 60h))
  expect fall([cape, watch(:pond, moving(60h, 63h))]) is none
  expect fall([cape, watch(:bay, moving(60h, 63h))]) == fell(:cape, 0h)
  expect fall([watch(:cape, cape.pulses + moving(61h, 63h)), watch(:pond, moving(60h, 61h))])
    is none
}

test "after a fall is taken back, only a later spell is a new one" {
  cape = watch(:cape, lying(0h, 100h))
  expect fall([cape, watch(:pond, moving(20h, 52h))]) == fell(:cape, 52h)
  expect fall([cape, watch(:pond, moving(20h, 53h))]) is none

  found = [stay(:cape, 0h, 100h, flight: 110h), stay(:bay, 110h, 160h)]
  expect fall([cape, watch(:bay, lying(110h, 160h))], found) == fell(:bay, 110h)
}

test "a spell that an outage held up doesn't move a fall that was known first" {
  coverage = Coverage([span(0h, 30h), span(200h, 999h)])
  cape = Watch { ..watch(:cape, lying(0h, 30h) + lying(200h, each(200h, 300h))), coverage }
  expect fall([cape, watch(:pond, lying(20h, 100h))]) == fell(:pond, 20h)
}

test "a fall ends the stays that reach it under 40 km away, and later ones there aren't listed" {
  before = stay(:pond, 0h, 1h)
  (cape, pond) = (stay(:cape, 0h, 100h), stay(:pond, 30h, 50h))
  bay: List<Stopover> = [stay(:bay, 0h, 100h), stay(:bay, 200h, 201h)]
  later = [stay(:pond, 80h, 81h), stay(:cape, 200h, 201h)]
  watches = [watch(:cape, lying(50h, 100h)), watch(:pond, []), watch(:bay, [])]
  expected = fell(:cape, 50h)
  expect apply([before, cape, pond] + bay + later, watches, tag(5m))
    == [before, Stopover { ..cape, fall: expected }, Stopover { ..pond, fall: expected }] + bay
}
