// Guesses which way a bird set off. No guess is better than a poor one.
import ./chains { min_pulses }
import ./names { Name }
import ./pulses { Bearing, Pulse, Signal }
import ./sites { bearing_of }
import ./stopovers { Stopover }

// A bird that takes longer to reach the next site may have gone anywhere first.
const max_flight = 24h

// A bird that flies off fades from its peak in its last few minutes. The more its signal scatters,
// the more dB it takes to show that.
const fade_time = 10m
const min_fade = 6
const sure_fade = 20

// Receivers' clocks differ, so those whose last pulses are this close heard the same one.
const clock_slack = 500ms

// The length of the antennas' mean direction. Two at right angles just reach it.
const min_agreement = 0.7

pub type Direction = to_site(Bearing, Name) | by_antennas(Bearing)

pub fn Direction.bearing(self) -> Bearing {
  match self {
    :to_site(bearing, _) | :by_antennas(bearing) => bearing
  }
}

pub fn of(stopover: Stopover) -> Direction? {
  // The antenna that heard a bird last before an outage says nothing of where it went.
  claim if result is some(:by_antennas(_)) { stopover.ending is :left }
  claim if stopover.fall is not none { result is none }

  if stopover.fall is not none { return none }
  if stopover.flight is some(arrival) and arrival.at - stopover.span.to <= max_flight {
    return :to_site(arrival.route.bearing, arrival.site)
  }

  if stopover.ending is not :left { return none }
  :by_antennas(try strongest_bearing(stopover))
}

// Of the receivers that heard the last pulse, the one that heard it best decides. Any that tie with
// it have to agree.
fn strongest_bearing(stopover: Stopover) -> Bearing? {
  heard = stopover.visits.filter_map(visit => {
    if stopover.span.to - visit.span.to > clock_slack { return none }
    some(visit.pulses().filter(pulse => visit.span.to - pulse.at <= fade_time))
  })

  strongest = heard.map(last_signal).max() else panic("a stopover ends with a visit")
  bearings = heard.filter(pulses => last_signal(pulses) == strongest).map(vanishing_bearing)
  if bearings.all(bearing => bearing == bearings[0]) { bearings[0] } else { none }
}

fn last_signal(pulses: [Pulse]) -> Signal { pulses[pulses.size - 1].reception.signal }

// Four times the signal's scatter, which is how far its median pulse is from the mean of the two
// beside it. A steady rise or fall adds nothing to that, and nor does one step, as at a take-off.
fn fade_needed(signals: [Signal]) -> Int {
  misses = List.filled_by(signals.size - 2, i => {
    2 * (signals[i] + signals[i + 2] - 2 * signals[i + 1]).abs()
  })

  misses.sorted()[(misses.size - 1) / 2].clamp(min_fade, sure_fade)
}

// Where the antennas that heard the last pulses point, if those had faded and the antennas agree.
fn vanishing_bearing(pulses: [Pulse]) -> Bearing? {
  if pulses.size <= min_pulses { return none }  // A fade needs a peak before it.
  signals = pulses.map(pulse => pulse.reception.signal)
  fade = (try signals.max()) - (try signals.last_items(min_pulses).max())
  if fade < fade_needed(signals) { return none }

  last_pulses = pulses.last_items(min_pulses)
  var east = 0.0, north = 0.0
  for pulse in last_pulses {
    angle = F64(try pulse.reception.antenna).to_radians()
    east += angle.sin()
    north += angle.cos()
  }

  if east.hypot(north) < min_agreement * F64(last_pulses.size) { return none }
  bearing_of(east, north)
}

pub const compass_points: List<Text> = ["N", "NE", "E", "SE", "S", "SW", "W", "NW"]

pub fn compass_point(bearing: Bearing) -> Str { compass_points[(bearing + 22) / 45 % 8] }
