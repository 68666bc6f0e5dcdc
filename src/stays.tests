import ./arrivals { Arrival }
import ./helpers { at, span, tag, visit }
import ./sites { Route }
import ./stopovers { Fall }

fn left(from: Duration, to: Duration, site: Name = "cape") -> Stopover {
  visits = [visit(from, to)]
  Stopover { site, span: span(from, to), visits, offline: 0s, ending: :left, flight: none }
}

fn still_open(from: Duration, to: Duration, obstacle: Obstacle) -> Stopover {
  Stopover { ..left(from, to), ending: :open, obstacle }
}

fn stays_in(from: Duration, to: Duration, found: [Stopover]) -> List<Stay?> {
  of_tag("t", tag(1m), found, Window { from: at(from), to: at(to) }).map(entry => entry.stay)
}

fn only_stay(found: [Stopover]) -> Stay {
  [some(stay)] = stays_in(0h, 999h, found) else panic("one stay")
  stay
}

test "a window takes each stopover that begins in it, whole" {
  found = [left(1h, 30h), left(60h, 70h), left(100h, 200h)]
  expect stays_in(1h, 100h, found).map(stay => stay?.span) == [some(span(1h, 70h))]
  expect stays_in(1h + 1us, 100h + 1us, found).map(stay => stay?.span) == [some(span(60h, 200h))]
}

test "a tag with no stopover in the window is listed only if it was fitted in it" {
  expect stays_in(0h, 5h, [left(5h, 6h)]) == [none]
  expect stays_in(1us, 5h, [left(5h, 6h)]) == []
  expect stays_in(-5h, 0h, []) == []
}

test "a bird has one stay at each site, in order of the names' bytes" {
  found = [left(0h, 1h), left(2h, 4h, "bay"), left(9h, 12h), left(20h, 25h, "Pond")]
  expect stays_in(0h, 99h, found)
      .filter_map(stay => stay)
      .map(stay => "{stay.site} {stay.stopovers} {stay.least / 1h}")
    == ["Pond 1 5", "bay 1 2", "cape 2 4"]
}

test "a bird that's gone may have stayed until it was known to be" {
  stay = only_stay([Stopover { ..left(1h, 3h), ending: :gone(at(40h)) }, left(90h, 95h)])
  expect stay.least == 7h and stay.most == :known(44h)
}

test "the last stopover whose end is unknown gives the reason" {
  found = [still_open(0h, 1h, :noise), still_open(200h, 201h, :waiting), left(400h, 401h)]
  expect only_stay(found).most == :open(:waiting)
}

test "a fall ends the least stay, and leaves the most unknown however the tag went quiet" {
  fall = Fall { site: "cape", receiver: "dune", since: at(10h) }
  stopover = each(left(0h, 99h), still_open(0h, 99h, :expiry))
  stay = only_stay([Stopover { ..stopover, fall }])
  expect stay.span == span(0h, 99h) and stay.least == 10h and stay.most == :fallen
}

test "only the last stopover gives the heading" {
  flight = Arrival { site: "bay", at: at(55h), route: Route { km: 120.0, bearing: 200 } }
  flown = Stopover { ..left(50h, 51h), flight }
  expect only_stay([left(0h, 1h), flown]).bearing == 200
  expect only_stay([flown, left(90h, 91h)]).bearing is none
}
