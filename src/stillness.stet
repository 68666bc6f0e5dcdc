// Tells from one receiver's pulses whether a tag is lying still or moving. A bird's signal swings
// as it moves, but a tag on the ground is heard at the same strength day and night.
import ./coverage { Coverage, Span }
import ./pulses { Bearing, Pulse, Signal }

const min_still_hours = 48  // No bird roosts for that long.

// Rain or a tide can disturb a signal for an hour or two.
const max_restless_hours_in_a_row = 2

const max_swing = 4  // In dB, either way.

type Hour = still | restless | unwatched

// The usual signal on each antenna.
type Levels = Map<Bearing?, Signal>

// Returns the start of each hour of the clock in which the tag was heard moving. An hour is judged
// by its own levels, so a signal that settles at a new one isn't moving. The pulses are in order.
pub fn moving_hours(pulses: [Pulse], interval: Duration) -> List<Moment> {
  by_hour(pulses)
    .filter(heard => {
      levels = median_levels(heard)
      steady = heard.count(pulse => is_steady(pulse, levels))
      interval * (3 * heard.size) >= 1h and 5 * steady < 4 * heard.size
    })
    .map(heard => heard[0].at.round_down(1h))
}

// Returns when the tag stopped moving, if it then lay still until the end of `stay`. The pulses are
// one receiver's, in order of time.
pub fn still_since(stay: Span, pulses: [Pulse], interval: Duration, coverage: Coverage) -> Moment? {
  levels = resting_levels(pulses)
  var since: Moment? = none, still = 0, restless = 0, restless_in_a_row = 0
  var end = stay.to
  while end >= stay.from and restless_in_a_row <= max_restless_hours_in_a_row {
    hour = Span { from: end - 1h, to: end }
    end = hour.from
    heard = pulses_in(pulses, hour)
    match judge(heard, levels, listened: coverage.time_in(hour), interval: interval) {
      :still => {
        since = heard[0].at
        still += 1
        restless += restless_in_a_row
        restless_in_a_row = 0
      }
      :restless => restless_in_a_row += 1
      :unwatched => {}
    }
  }

  if still >= min_still_hours and 4 * restless <= still { since } else { none }
}

// A bird at the edge of range is only heard at its loudest, which looks steady. So a still hour
// also needs a third of the pulses that the tag sent.
fn judge(heard: [Pulse], levels: Levels, listened: Duration, interval: Duration) -> Hour {
  if listened < 30m { return :unwatched }
  steady = heard.count(pulse => is_steady(pulse, levels))
  if 5 * steady >= 4 * heard.size and 3 * steady >= listened / interval {
    :still
  } else {
    :restless
  }
}

fn is_steady(pulse: Pulse, levels: Levels) -> Bool {
  levels.get(pulse.reception.antenna) is some(level)
    and (pulse.reception.signal - level).abs() <= max_swing
}

// The levels over the last two days that the tag was heard.
fn resting_levels(pulses: [Pulse]) -> Levels {
  last = pulses.last() else return Map()
  median_levels(pulses_in(pulses, Span { from: last.at - 1h * min_still_hours, to: last.at }))
}

fn median_levels(pulses: [Pulse]) -> Levels {
  var levels: Levels = Map()
  for antenna, heard in pulses.group_by(pulse => pulse.reception.antenna) {
    levels[antenna] = heard.map(pulse => pulse.reception.signal).sorted()[heard.size / 2]
  }

  levels
}

fn by_hour(pulses: [Pulse]) -> List<[Pulse]> { pulses.chunks_by(pulse => pulse.at.round_down(1h)) }

fn pulses_in(pulses: [Pulse], span: Span) -> [Pulse] {
  pulses[
    pulses.partition_point(pulse => pulse.at < span.from)..pulses.partition_point(
      pulse => pulse.at <= span.to
    )
  ]
}
