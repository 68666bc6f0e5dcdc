// What a receiver hears. A detection may be a tag's pulse, or noise that was decoded as one.
import ./tags { Code }

// One pulse is often detected several times within this long, on different antennas or as an echo.
pub const pulse_length = 20ms

pub type Signal = Int where -200 <= it <= 100  // In dBm.
pub type Bearing = Int where 0 <= it < 360     // In degrees clockwise from true north.

// `antenna` is the way that the antenna points, or none if it hears all round.
pub data Reception { signal: Signal, antenna: Bearing? }

pub data Detection { code: Code, at: Moment, reception: Reception }

// A detection whose code and receiver are known from the list that it's in.
pub data Pulse { at: Moment, reception: Reception }

// The antenna settles a tie, so that it doesn't matter which was reported first.
pub fn Reception.is_stronger_than(self, other: Reception) -> Bool {
  (@signal, @antenna else -1) > (other.signal, other.antenna else -1)
}

pub spec fn are_in_order(pulses: [Pulse]) -> Bool {
  every j, later in pulses {
    every i in 0..j { pulses[i].at < later.at }
  }
}

spec fn is_kept_or_echo(detection: Pulse, pulses: [Pulse]) -> Bool {
  any pulse in pulses {
    (pulse.at - detection.at).abs() <= 20ms and pulse.reception.signal >= detection.reception.signal
  }
}

// Keeps the strongest detection of each pulse. The detections have to be in order of time.
pub fn merge_echoes(detections: [Pulse]) -> List<Pulse> {
  // No pulse is made up, and no detection counts twice.
  claim every pulse in result { detections.has(pulse) }
  claim if are_in_order(detections) { are_in_order(result) }

  // A detection is only dropped for one within 20 ms that's at least as strong.
  claim if are_in_order(detections) {
    every detection in detections { is_kept_or_echo(detection, result) }
  }

  // Each pulse takes in all 20 ms from the detection that began it.
  claim if are_in_order(detections) {
    every i in 1..result.size {
      any first in detections {
        first.at <= result[i - 1].at <= first.at + 20ms < result[i].at
      }
    }
  }

  // Without echoes, nothing changes.
  spec are_apart = every i in 1..detections.size { detections[i].at - detections[i - 1].at > 20ms }
  claim if are_apart { result == detections }

  var pulses = List<Pulse>(), pulse_end: Moment? = none
  for done, detection in detections {
    invariant if are_in_order(detections) and pulse_end is some(end) {
      pulses.last() is some(last) and detections[..done].has(last) and any start in 0..done {
        first = detections[start]
        end == first.at + 20ms
          and first.at <= last.at <= end
          and (every k in 0..start { is_kept_or_echo(detections[k], pulses[..pulses.size - 1]) })
          and every k in start..done {
            detections[k].at <= end and detections[k].reception.signal <= last.reception.signal
          }
      }
    }

    invariant if are_apart {
      pulses == detections[..done] and (done == 0 or pulse_end == detections[done - 1].at + 20ms)
    }

    invariant (pulse_end is none) == (done == 0) and pulses.size <= done

    if pulse_end is some(end) and detection.at <= end {
      last = pulses.size - 1
      if detection.reception.is_stronger_than(pulses[last].reception) { pulses[last] = detection }
    } else {
      pulses.push(detection)
      pulse_end = detection.at + pulse_length
    }
  }

  pulses
}

// The pulses have to be in order of time. Both ends are included.
pub fn count_between(pulses: [Pulse], from: Moment, to: Moment) -> Int {
  pulses.partition_point(pulse => pulse.at <= to) - pulses.partition_point(pulse => pulse.at < from)
}
