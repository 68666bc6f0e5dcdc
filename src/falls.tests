import random
import ./arrivals { Arrival }
import ./coverage { Span }
import ./helpers { at, listening_in, moving_bird, pulse, span, still_tag, tag }
import ./pulses { Signal }
import ./sites { Route }

// Each has one receiver, with the same name. They're 0, 39 and 41 km north of the cape.
table Place | latitude: F64 {
  cape      | 38.0
  pond      | 38.35
  bay       | 38.37
}

// The tag sends every 5 minutes.
fn lying(from: Duration, to: Duration) -> List<Pulse> { still_tag(from, to, 5m) }
fn moving(from: Duration, to: Duration) -> List<Pulse> { moving_bird(from, to, 5m) }

fn watch(place: Place, pulses: List<Pulse>) -> Watch {
  position = Site { latitude: place.latitude, longitude: -75.0 }
  listening = listening_in([span(0h, 999h)])
  Watch { receiver: place.name, site: place.name, position, listening, pulses }
}

fn stopover(place: Place, from: Duration, to: Duration, flight: Duration? = none) -> Stopover {
  route = Route { km: 100.0, bearing: 180 }
  Stopover {
    site: place.name,
    span: span(from, to),
    visits: [],
    offline: 0s,
    ending: :left,
    flight: flight.map(time => Arrival { site: "far", at: at(time), route }),
  }
}

fn fell(place: Place, since: Duration) -> Fall {
  Fall { site: place.name, receiver: place.name, since: at(since) }
}

fn fall(watches: [Watch], found: List<Stopover> = [stopover(:cape, 0h, 999h)]) -> Fall? {
  apply(found, watches, tag(5m)).filter_map(each => each.fall).first()
}

test "a tag that lay still has fallen, unless it then flew from there to somewhere else" {
  watches = [watch(:cape, lying(10h, 70h))]
  found = [
    stopover(:cape, 0h, 1h, flight: 5h),
    stopover(:cape, 10h, 70h),
    stopover(:pond, 0h, 9h, flight: 20h),
  ]
  expect fall(watches, found) == fell(:cape, 10h)
  expect fall(watches, [stopover(:cape, 10h, 70h, flight: 80h)]) is none
  expect fall(watches, [stopover(:cape, 10h, 70h), stopover(:cape, 200h, 201h, flight: 205h)])
    is none
}

test "a tag that moves again for three hours in a row hasn't fallen" {
  expect fall([watch(:cape, lying(0h, 60h) + moving(60h, 63h))]) is none
  expect fall([watch(:cape, lying(0h, 60h) + moving(60h, 62h) + moving(63h, 65h))])
    == fell(:cape, 0h)
}

test "movement counts at any receiver under 40 km away" {
  cape = watch(:cape, lying(0h, 60h))
  expect fall([cape, watch(:pond, moving(60h, 63h))]) is none
  expect fall([cape, watch(:bay, moving(60h, 63h))]) == fell(:cape, 0h)
  expect fall([watch(:cape, cape.pulses + moving(61h, 63h)), watch(:pond, moving(60h, 61h))])
    is none
}

test "after a fall is taken back, only a later spell is a new one" {
  cape = watch(:cape, lying(0h, 100h))
  expect fall([cape, watch(:pond, moving(20h, 52h))]) == fell(:cape, 52h)
  expect fall([cape, watch(:pond, moving(20h, 53h))]) is none

  found = [stopover(:cape, 0h, 100h, flight: 110h), stopover(:bay, 110h, 160h)]
  expect fall([cape, watch(:bay, lying(110h, 160h))], found) == fell(:bay, 110h)
}

test "the hour before a flight doesn't count toward a new fall" {
  found = [stopover(:cape, 0h, 60h, flight: 60h - 6m)]
  expect fall([watch(:cape, lying(0h, 107h))], found) is none
  expect fall([watch(:cape, lying(0h, 108h))], found) == fell(:cape, 60h - 5m)
}

test "a spell that an outage held up doesn't move a fall that was known first" {
  listening = listening_in([span(0h, 30h), span(200h, 999h)])
  cape = Watch { ..watch(:cape, lying(0h, 30h) + lying(200h, each(200h, 300h))), listening }
  expect fall([cape, watch(:pond, lying(20h, 100h))]) == fell(:pond, 20h)
}

test "an outage in the two hours after a spell lets another receiver's count first" {
  pond = watch(:pond, lying(20h, 100h))
  for (offline, expected) in [(50h, fell(:cape, 0h)), (50h - 1s, fell(:pond, 20h))] {
    listening = listening_in([span(0h, offline), span(200h, 999h)])
    expect fall([Watch { ..watch(:cape, lying(0h, 48h)), listening }, pond]) == expected
  }
}

test "a fall ends the stopovers that reach it under 40 km away, and later ones there aren't listed" {
  before = stopover(:pond, 0h, 1h)
  (cape, pond) = (stopover(:cape, 0h, 100h), stopover(:pond, 30h, 50h))
  bay: List<Stopover> = [stopover(:bay, 0h, 100h), stopover(:bay, 200h, 201h)]
  later = [stopover(:pond, 80h, 81h), stopover(:cape, 200h, 201h)]
  watches = [watch(:cape, lying(50h, 100h)), watch(:pond, []), watch(:bay, [])]
  expected = fell(:cape, 50h)
  expect apply([before, cape, pond] + bay + later, watches, tag(5m))
    == [before, Stopover { ..cape, fall: expected }, Stopover { ..pond, fall: expected }] + bay
}

// ## Drawn histories

// What a receiver makes of the tag for a while. The signal's median is the same in each.
type Sound = still | swinging | faint | silent | offline

data Stretch { cape: Sound, pond: Sound, length: Duration }

// The signals of an hour's 12 pulses.
fn Sound.signal(self, i: Int) -> Signal? {
  match self {
    :still => -80
    :swinging => Signal([-65, -95, -80][i % 3])
    :faint => if i % 12 >= 10 { -80 } else { none }
    :silent | :offline => none
  }
}

fn watches_of(history: [Stretch]) -> List<Watch> {
  [Place.cape, :pond].map(place => {
    var pulses = List<Pulse>(), spans = List<Span>(), now = 0s
    for stretch in history {
      sound = if place is :cape { stretch.cape } else { stretch.pond }
      (from, to) = (now, now + stretch.length)
      now = to
      if sound is :offline { continue }
      for i in (from + 5m - 1s) / 5m..(to + 5m - 1s) / 5m {
        if sound.signal(i) is some(signal) { pulses.push(pulse(5m * i, signal)) }
      }

      if spans.last() is some(last) and last.to == at(from) {
        spans[spans.size - 1] = Span { from: last.from, to: at(to) }
      } else {
        spans.push(span(from, to))
      }
    }

    Watch { ..watch(place, pulses), listening: listening_in(spans) }
  })
}

fn is_spell(hours: [Sound]) -> Bool {
  watched = hours.filter(hour => hour is not :offline)
  still = watched.count(hour => hour is :still)
  still >= 48
    and 4 * (watched.size - still) <= still
    and watched.split_where(hour => hour is :still).all(restless => restless.size <= 2)
}

// The rule in README.md, for what the cape and the pond heard in each whole hour from `from` on.
// The flight is from the cape. Returns the place and the hour of the fall.
fn model(hours: [List<Sound>], flight: Int?, from: Duration) -> (Place, Int)? {
  (place, since) = try model_spell(hours, from)
  is_moving = List.filled_by(hours[0].size, i => hours.any(heard => heard[i] is :swinging))
  var signs = List<Duration>()
  if place is :cape and flight is some(hour) and hour > since { signs.push(1h * hour - 6m) }
  for end in since + 3..=is_moving.size {
    if is_moving[end - 3..end].all(each => each) and is_moving.get(end) != true {
      signs.push(1h * end)
    }
  }

  model(hours, flight, from: signs.min() else return (place, since))
}

// The spell that counts first.
fn model_spell(hours: [List<Sound>], from: Duration) -> (Place, Int)? {
  spells = [Place.cape, :pond].filter_map(place => {
    heard = hours[Int(place)]
    (start, end) = try earliest_spell(heard, (from + 59m) / 1h)
    some((place, start, try first_reported(heard, end + 2)))
  })

  (place, start, _) = try spells.min_by(((place, start, counts_at)) => {
    (counts_at, first_pulse(hours[Int(place)], start, from))
  })

  (place, start)
}

// The start and end of the spell that ends first.
fn earliest_spell(hours: [Sound], first_hour: Int) -> (Int, Int)? {
  for end in first_hour + 48..=hours.size {
    for start in reverse first_hour..end - 47 {
      if is_spell(hours[start..end]) { return (start, end) }
    }
  }

  none
}

// The first stroke of the clock from `from` on that ends or begins an hour of listening.
fn first_reported(hours: [Sound], from: Int) -> Int? {
  for hour in from - 1..hours.size {
    if hours[hour] is not :offline { return max(hour, from) }
  }

  none
}

// A spell begins with the last pulse of the hour before, if there was one. That can settle a tie.
fn first_pulse(hours: [Sound], start: Int, from: Duration) -> Duration {
  before = 1h * start - 5m
  if before >= from and hours[start - 1].signal(11) is not none { before } else { 1h * start }
}

// Mostly long still spells, with short breaks of every kind.
fn drawn_history(seed: u64, unit: Duration) -> List<Stretch> {
  var rng = random.new(seed), history = List<Stretch>()
  for _ in 0..6 {
    (cape, pond) = (Sound.all[rng.below(5)], Sound.all[rng.below(5)])
    history.push(Stretch { cape, pond, length: unit * (1 + rng.below(4h / unit)) })

    other: Sound = [Sound.still, :faint, :silent, :offline][rng.below(4)]
    length = unit * (1 + rng.below(36h / unit))
    history.push(
      if rng.below(4) == 0 {
        Stretch { cape: other, pond: :still, length }
      } else {
        Stretch { cape: :still, pond: other, length }
      }
    )
  }

  history
}

test "a fall is where a plain reading of the rule puts it" (seed: u64, flight: u8?) {
  history = drawn_history(seed, unit: 1h)
  hours = [
    history.flat_map(each => List.filled(each.length / 1h, each.cape)),
    history.flat_map(each => List.filled(each.length / 1h, each.pond)),
  ]

  // The flight lands before the last pulse of the hour before, which a spell may begin with.
  found = fall(watches_of(history), [stopover(:cape, 0h, 999h, flight.map(hour => 1h * hour - 6m))])
  match model(hours, flight.map(hour => Int(hour)), from: 0s) {
    some((place, hour)) => {
      expect found is some(actual)
        and actual.site == place.name
        and (actual.since - at(1h * hour)).abs() <= 5m
    }
    none => expect found is none
  }
}

test "without movement, no later report changes a fall, at whatever minute the last one ended" (
  seed: u64,
) {
  // Swings are kept too short and too far apart to be movement.
  history = drawn_history(seed, unit: 1m).map(each => {
    is_swinging = each.cape is :swinging or each.pond is :swinging
    Stretch {
      ..each,
      length: if is_swinging { min(each.length, 1h) } else { max(each.length, 2h) },
    }
  })

  var standing: Fall? = none
  for count in 0..=history.size {
    found = fall(watches_of(history[..count]))
    if standing is not none { expect found == standing }
    standing = found
  }
}
