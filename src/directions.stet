// Guesses which way a bird set off. No guess is better than a poor one.
import ./chains { min_pulses }
import ./names { Name }
import ./pulses { Bearing, Pulse }
import ./sites { bearing_of }
import ./stopovers { Stopover }

// A bird that takes longer to reach the next site may have gone anywhere first.
const max_flight = 24h

// A bird that flies off fades by at least this many dB, from its peak in its last few minutes.
const min_fade = 6
const fade_time = 10m

// The length of the antennas' mean direction. Two at right angles just reach it.
const min_agreement = 0.7

pub type Direction = to_site(Bearing, Name) | by_antennas(Bearing)

pub fn Direction.bearing(self) -> Bearing {
  match self {
    :to_site(bearing, _) | :by_antennas(bearing) => bearing
  }
}

pub fn of(stopover: Stopover) -> Direction? {
  // The antenna that heard a bird last before an outage says nothing of where it went.
  claim if result is some(:by_antennas(_)) { stopover.ending is :left }
  claim if stopover.fall is not none { result is none }

  if stopover.fall is not none { return none }
  if stopover.flight is some(arrival) and arrival.at - stopover.span.to <= max_flight {
    return :to_site(arrival.route.bearing, arrival.site)
  }

  if stopover.ending is not :left { return none }
  last_visit = stopover.visits.max_by(visit => visit.span.to) else panic("a stopover has a visit")
  pulses = last_visit.pulses().filter(pulse => stopover.span.to - pulse.at <= fade_time)
  :by_antennas(try vanishing_bearing(pulses))
}

// Where the antennas that heard the last pulses point, if those had faded and the antennas agree.
fn vanishing_bearing(pulses: [Pulse]) -> Bearing? {
  peak = try pulses.map(pulse => pulse.reception.signal).max()
  last_pulses = pulses.last_items(min_pulses)
  if last_pulses.any(pulse => pulse.reception.signal > peak - min_fade) { return none }

  var east = 0.0, north = 0.0
  for pulse in last_pulses {
    angle = F64(try pulse.reception.antenna).to_radians()
    east += angle.sin()
    north += angle.cos()
  }

  if east.hypot(north) < min_agreement * F64(last_pulses.size) { return none }
  bearing_of(east, north)
}

pub const compass_points: List<Text> = ["N", "NE", "E", "SE", "S", "SW", "W", "NW"]

pub fn compass_point(bearing: Bearing) -> Str { compass_points[(bearing + 22) / 45 % 8] }
