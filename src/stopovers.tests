import ./helpers { at, listening_in, span, tag, visit }
import ./sites { Route }

fn post(spans: List<Span>, is_retired: Bool = false) -> Post {
  Post { receiver: "dune", listening: listening_in(spans), is_retired }
}

fn always_on() -> Post { post([span(-1h, 500h)]) }

// The bird is heard for an hour from each of these times.
fn log_of(starts: [Duration], posts: List<Post>) -> SiteLog {
  visits = starts.map(start => visit(start, start + 1h))
  SiteLog { tag: tag(1m), site: "cape", posts, visits, doubts: [], elsewhere: [] }
}

fn endings(log: SiteLog) -> List<(Span, Ending)> {
  at_site(log).map(each => (each.span, each.ending))
}

test "visits are one stopover until a day of silence comes between them" {
  expect endings(log_of([], [always_on()])) == []
  expect endings(log_of([0h, 25h, 51h], [always_on()]))
    == [(span(0h, 26h), :left), (span(51h, 52h), :left)]
}

test "a stopover stays open while the silence is under a day" {
  expect endings(log_of([0h], [post([span(0h, each(1h, 24h))])])) == [(span(0h, 1h), :open)]
}

test "an outage of under a week doesn't split a stopover, and is reported" {
  [stopover] =
    at_site(log_of([0h, 169h], [post([span(0h, 2h), span(160h, 500h)])])) else panic("one")
  expect stopover.span == span(0h, 170h) and stopover.offline == 158h and stopover.ending == :left
}

test "a gap of over a week splits a stopover, but isn't a departure" {
  expect endings(log_of([0h, 200h], [post([span(0h, 2h), span(190h, 500h)])]))
    == [(span(0h, 1h), :open), (span(200h, 201h), :left)]
}

test "a gap runs from the last pulse that any receiver heard" {
  visits = [visit(0h, 40h), visit(1h, 2h), visit(200h, 201h)]
  expect endings(SiteLog { ..log_of([], [post([span(0h, 40h), span(190h, 500h)])]), visits })
    == [(span(0h, 201h), :left)]
}

test "a bird that's missing after an outage went at an unknown time" {
  expect endings(log_of([0h], [post([span(0h, 2h), span(90h, 500h)])]))
    == [(span(0h, 1h), :gone(at(90h)))]
}

test "any receiver of the site that's offline keeps the stopover open" {
  other =
    each(post([span(-9h, -5h)]), post([span(0h, 9h)]), post([span(0h, 30m)], is_retired: true))
  expect endings(log_of([0h], [always_on(), other])) == [(span(0h, 1h), :open)]
}

test "a receiver that was retired before the stay, or set up after it, isn't waited for" {
  other = each(post([span(-9h, -5h)], is_retired: true), post([span(5h, 6h)]), post([]))
  [stopover] = at_site(log_of([0h], [always_on(), other])) else panic("one")
  expect stopover.ending == :left and stopover.offline == 0s
}

test "a tag that expires isn't a bird that leaves" {
  expect endings(SiteLog {
    ..log_of([0h], [always_on()]),
    tag: Tag { ..tag(1m), expires: at(20h) },
  }) == [(span(0h, 1h), :open)]
}

test "a doubt puts off the departure, unless it's just after the last pulse" {
  log = log_of([0h], [always_on()])
  expect endings(SiteLog { ..log, doubts: [at(70m)] }) == [(span(0h, 1h), :left)]
  expect endings(SiteLog { ..log, doubts: [at(9h)] }) == [(span(0h, 1h), :gone(at(9h + 1us)))]
}

fn heard_away(take log: SiteLog, time: Duration, km: F64) -> SiteLog {
  log.elsewhere.push(Arrival { site: "bay", at: at(time), route: Route { km, bearing: 180 } })
  log
}

test "a bird that's heard far away has left, even if it's soon back" {
  log = heard_away(log_of([0h, 9h], [always_on()]), 4h, km: 100.0)
  expect endings(log) == [(span(0h, 1h), :left), (span(9h, 10h), :left)]
}

test "a bird that's heard far away during an outage, or after a doubt, went at an unknown time" {
  log = each(log_of([0h], [post([span(0h, 2h)])]), SiteLog {
    ..log_of([0h], [always_on()]),
    doubts: [at(3h)],
  })

  expect endings(heard_away(log, 4h, km: 100.0)) == [(span(0h, 1h), :gone(at(4h)))]
}

test "being heard nearby, too soon or during the stay isn't a departure" {
  (time, km) = each((4h, 39.0), (2h, 241.0), (30m, 100.0))
  expect endings(heard_away(log_of([0h], [post([span(0h, 2h)])]), time, km))
    == [(span(0h, 1h), :open)]
}

test "a flight has to leave time to get back, but not before the tag expires" {
  // It takes an hour to fly 240 km.
  for (back, count) in [(5h, 2), (5h - 1s, 1)] {
    expect endings(heard_away(log_of([0h, back], [always_on()]), 4h, km: 240.0)).size == count
  }

  log = SiteLog { ..log_of([0h], [always_on()]), tag: Tag { ..tag(1m), expires: at(4h + 1m) } }
  expect endings(heard_away(log, 4h, km: 240.0)) == [(span(0h, 1h), :left)]
}

test "a far visit that's no flight doesn't hide a nearer one that is" {
  log = heard_away(heard_away(log_of([0h, 5h], [always_on()]), 4h, km: 300.0), 4h + 30m, km: 60.0)
  expect at_site(log).map(each => each.flight?.at) == [some(at(4h + 30m)), none]
}

fn obstacles(log: SiteLog) -> List<Obstacle?> { at_site(log).map(each => each.obstacle) }

test "only an open stopover has an obstacle" {
  log = log_of([0h, 200h, 300h], [post([span(0h, 2h), span(190h, 301h), span(400h, 500h)])])
  expect endings(log).map(each => each.1) == [:open, :left, :gone(at(400h))]
  expect obstacles(log) == [some(:outage(["dune"])), none, none]
}

test "an expiry by the end of the day comes before any other obstacle" {
  log = SiteLog { ..log_of([0h], [post([span(0h, 2h)])]), doubts: [at(2h)] }
  for (expires, obstacle) in [(25h, Obstacle.expiry), (25h + 1us, Obstacle.waiting)] {
    expect obstacles(SiteLog { ..log, tag: Tag { ..tag(1m), expires: at(expires) } })
      == [some(obstacle)]
  }
}

test "a stopover is waiting until one of its own receivers has reported to the end of the day" {
  newcomer = post([span(5h, 500h)])
  for (reported, obstacle) in [(25h - 1us, Obstacle.waiting), (25h, Obstacle.outage(["dune"]))] {
    expect obstacles(log_of([0h], [post([span(0h, 2h), span(3h, reported)]), newcomer]))
      == [some(obstacle)]
  }
}

test "an outage names the receivers that are waited for and missed some of the day, in order" {
  posts = [
    Post { ..post([span(0h, 24h)]), receiver: "pier" },
    Post { ..post([span(-9h, -5h)], is_retired: true), receiver: "old" },
    always_on(),
    Post { ..post([span(-9h, -5h)]), receiver: "Tower" },
  ]
  expect obstacles(SiteLog { ..log_of([0h], posts), doubts: [at(2h)] })
    == [some(:outage(["Tower", "pier"]))]
}

test "noise is the obstacle if every receiver listened for the whole day" {
  expect obstacles(SiteLog { ..log_of([0h], [post([span(0h, 25h)])]), doubts: [at(2h)] })
    == [some(:noise)]
}

type Slot = u8 where it < 24

// Time goes in slots of 6 hours, and the bird can be heard in the first hour of a slot.
test "no outage makes a bird seem to be away while it was there" (
  present: [Slot],
  offline: [Slot; 4],
) {
  slots = Set.of(present).keys().sorted()
  edges = [-1] + Set.of(offline.map(slot => Int(slot))).keys().sorted() + [40]
  online =
    List.filled_by(edges.size - 1, i => span(6h * (edges[i] + 1) - 1s, 6h * edges[i + 1] - 1s))
  heard = slots.filter(slot => not offline.has(slot)).map(slot => 6h * slot)

  for stopover in at_site(log_of(heard, [post(online)])) {
    away_from = match stopover.ending {
      :open => continue
      :left => stopover.span.to
      :gone(by) => by
    }

    expect not slots.any(
      slot => away_from < at(6h * slot + 1h) and at(6h * slot) <= away_from + 24h
    )
  }
}
