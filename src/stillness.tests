import ./helpers { at, listening_in, pulse, span }

// A pulse each minute, with a signal that swings by up to `swing` dB either way.
fn heard(from: Duration, to: Duration, swing: Size) -> List<Pulse> {
  List.filled_by((to - from) / 1m, i => {
    pulse(from + 1m * (i + 1), Signal(-80 + swing * (i % 3 - 1)))
  })
}

fn lying(from: Duration, to: Duration) -> List<Pulse> { heard(from, to, swing: 4) }
fn moving(from: Duration, to: Duration) -> List<Pulse> { heard(from, to, swing: 9) }

fn spell(pulses: [Pulse], listened: List<Span>) -> Spell? {
  first_spell(at(0h), pulses, 1m, listening_in(listened))
}

fn fall(pulses: [Pulse], listened: List<Span> = [span(0h, 999h)]) -> Moment? {
  spell(pulses, listened)?.since
}

test "a tag has fallen once it's been still for two days" {
  // The bird's last pulse but one happens to be at the level that the tag rests at.
  expect fall(moving(0h, 30h) + lying(30h, 78h)) == at(30h - 1m)
  expect fall(moving(0h, 30h) + lying(30h, 77h)) is none
  expect fall(moving(0h, 200h)) is none
}

test "a spell counts wherever it comes, and the first is the one that's found" {
  expect fall(lying(0h, 60h) + moving(60h, 70h) + lying(70h, 200h)) == at(1m)
}

test "three restless hours break a spell, but a shower doesn't" {
  expect fall(lying(0h, 30h) + moving(30h, 32h) + lying(32h, 60h)) == at(1m)
  expect fall(lying(0h, 30h) + each(moving(30h, 33h), []) + lying(33h, 60h)) is none
}

test "a spell needn't keep to the hours of the clock" {
  start = 30h + 1m * each(10, 25, 40, 55)
  for (length, is_spell) in [(48h, true), (47h + 30m, false)] {
    rain = List.filled_by(each(0, 240), i => pulse(start + length + 1m * (i + 1), -92))
    since = fall(moving(0h, start) + lying(start, start + length) + rain)
    expect (since is not none) == is_spell
    if since is some(time) { expect (time - at(start)).abs() <= 1h }
  }
}

test "a spell isn't known until the receiver has reported to two hours after its last hour" {
  pulses = List.filled_by(30, i => pulse(1m * i, -60)) + lying(30m, 48h + 30m)
  expect spell(pulses, [span(0h, each(48h + 30m, 51h - 1us))]) is none
  expect spell(pulses, [span(0h, 51h)]) == Spell { since: at(31m), known_at: at(51h) }
  expect spell(pulses, [span(0h, 48h + 30m), span(90h, 91h)])
    == Spell { since: at(31m), known_at: at(90h) }
}

test "a spell may have a restless hour for every four still ones" {
  // After 20 still hours, 14 restless ones come in pairs.
  showers =
    List.filled_by(7, i => moving(20h + 3h * i, 22h + 3h * i) + lying(22h + 3h * i, 23h + 3h * i))
  pulses = lying(0h, 20h) + showers.flat_map(each => each)
  expect fall(pulses + lying(41h, 69h)) is none
  expect fall(pulses + lying(41h, 70h)) == at(1m)
}

test "a bird that sleeps on the same perch each night hasn't fallen" {
  is_heard_by_day = each(true, false)
  days = List.filled_by(10, day => {
    dawn = 24h * day
    (if is_heard_by_day { moving(dawn, dawn + 10h) } else { [] }) + lying(dawn + 10h, dawn + 24h)
  })

  expect fall(days.flat_map(day => day)) is none
}

test "a bird that rests every other hour hasn't fallen" {
  hours = List.filled_by(100, i => moving(2h * i, 2h * i + 1h) + lying(2h * i + 1h, 2h * i + 2h))
  expect fall(hours.flat_map(hour => hour)) is none
}

test "a bird that's only heard at its loudest hasn't fallen" {
  expect fall(List.filled_by(1_000, i => pulse(4m * i))) is none
}

test "an outage counts neither for a fall nor against one" {
  listened = [span(0h, 30h), span(100h, 999h)]
  expect fall(lying(0h, 30h) + lying(100h, 117h), listened) is none
  expect fall(lying(0h, 30h) + lying(100h, 118h), listened) == at(1m)
}

test "each antenna has its own level" {
  pulses = List.filled_by(3_000, i => {
    if i % 2 == 0 { pulse(1m * i, -70, antenna: 0) } else { pulse(1m * i, -95, antenna: 90) }
  })

  expect fall(pulses) == at(0s)
}

// An hour of pulses from `at(1h)`, whose signals go round `signals`.
fn hour_of(count: Size, signals: [Signal]) -> List<Pulse> {
  List.filled_by(count, i => pulse(1h + 1m * i, signals[i % signals.size]))
}

test "a tag is moving if under 80% of an hour's pulses are within 4 dB of that hour's level" {
  expect moving_hours(hour_of(60, [-80, -80, -80, -85]), 1m) == [at(1h)]
  expect moving_hours(hour_of(60, [-80, -80, -80, -80, -85]), 1m) == []
  expect moving_hours(hour_of(60, [-76, -80, -84]), 1m) == []
}

test "it takes a third of the tag's pulses to show that it's moving" {
  expect moving_hours(hour_of(20, [-65, -80, -95]), 1m) == [at(1h)]
  expect moving_hours(hour_of(19, [-65, -80, -95]), 1m) == []
  expect moving_hours([], 1m) == []
}

test "a new level, or another antenna's, isn't movement" {
  steps = List.filled_by(300, i => pulse(1m * i, Signal(-60 - i / 60 * 8)))
  antennas = List.filled_by(300, i => pulse(1m * i, Signal(-60 - i % 2 * 20), Bearing(i % 2 * 90)))
  expect moving_hours(steps, 1m) == [] and moving_hours(antennas, 1m) == []
}
