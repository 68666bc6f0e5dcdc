// What a receiver hears. A detection may be a tag's pulse, or noise that was decoded as one.
import ./tags { Code }

// One pulse is often detected several times within this long, on different antennas or as an echo.
const pulse_length = 20ms

pub type Signal = Int where -200 <= it <= 100  // In dBm.
pub type Bearing = Int where 0 <= it < 360     // In degrees clockwise from true north.

// `antenna` is the way that the antenna points, or none if it hears all round.
pub data Reception { signal: Signal, antenna: Bearing? }

pub data Detection { code: Code, at: Moment, reception: Reception }

// A detection whose code and receiver are known from the list that it's in.
pub data Pulse { at: Moment, reception: Reception }

// The antenna settles a tie, so that it doesn't matter which was reported first.
pub fn Reception.is_stronger_than(self, other: Reception) -> Bool {
  (@signal, @antenna else -1) > (other.signal, other.antenna else -1)
}

// Keeps the strongest detection of each pulse. The detections have to be in order of time.
pub fn merge_echoes(detections: [Pulse]) -> List<Pulse> {
  var pulses = List<Pulse>(), pulse_end: Moment? = none
  for detection in detections {
    if pulse_end is some(end) and detection.at <= end {
      last = pulses.size - 1
      if detection.reception.is_stronger_than(pulses[last].reception) { pulses[last] = detection }
    } else {
      pulses.push(detection)
      pulse_end = detection.at + pulse_length
    }
  }

  pulses
}
