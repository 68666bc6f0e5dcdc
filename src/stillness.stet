// Tells from one receiver's pulses whether a tag is lying still or moving. A bird's signal swings
// as it moves, but a tag on the ground is heard at the same strength day and night.
import ./coverage { Coverage, Span }
import ./pulses { Bearing, Pulse, Reception, Signal }

const min_still_hours = 48  // No bird roosts for that long.

// Rain or a tide can disturb a signal for an hour or two, if that's rare.
const max_restless_hours_in_a_row = 2
const still_hours_per_restless = 4

// A spell with more is so long that one of its halves is a spell too.
const max_restless_hours = 2 * min_still_hours / still_hours_per_restless

const max_swing = 4  // In dB, either way.

type Hour = still | restless | unwatched

// How many pulses had each signal, on each antenna.
type Tally = Map<Reception, Int>

// The usual signal on each antenna.
type Levels = Map<Bearing?, Signal>

// Two days of lying still. It was known once the receiver had reported up to `known_at`.
pub data Spell { since: Moment, known_at: Moment }

// Returns the first spell from `from` on. Each hour of the clock is tried as a spell's last, by
// only what had been heard when it ended, so no later hour can change the answer. The pulses are in
// order.
pub fn first_spell(
  from: Moment,
  all_pulses: [Pulse],
  interval: Duration,
  coverage: Coverage,
) -> Spell? {
  // The spell's first hour may begin before `from`, and is judged whole.
  pulses = all_pulses[all_pulses.partition_point(pulse => pulse.at < from - 1h)..]
  start = max(from, try pulses.first()?.at)
  var recent: Tally = Map(), oldest = 0
  for heard in by_hour(pulses) {
    latest = heard[heard.size - 1].at

    // A tag's levels are those of the last two days.
    for pulse in heard { recent.increment(pulse.reception) }

    while pulses[oldest].at < latest - 1h * min_still_hours {
      recent[pulses[oldest].reception] -= 1
      oldest += 1
    }

    levels = median_levels(recent)
    end = heard.last_where(pulse => is_steady(pulse, levels))?.at else continue
    if end - start < 1h * (min_still_hours - 1) { continue }
    since =
      still_since(Span { from: start, to: end }, pulses, levels, interval, coverage) else continue
    return Spell { since, known_at: try coverage.first_listening(latest.round_down(1h) + 1h) }
  }

  none
}

// Counts hours back from the end of `span` until they make a spell, and returns when that began.
fn still_since(
  span: Span,
  pulses: [Pulse],
  levels: Levels,
  interval: Duration,
  coverage: Coverage,
) -> Moment? {
  var still = 0, restless = 0, restless_in_a_row = 0, end = span.to
  while end >= span.from {
    hour = Span { from: end - 1h, to: end }
    end = hour.from
    heard = pulses_in(pulses, hour)
    match judge(heard, levels, listened: coverage.time_in(hour), interval: interval) {
      :still => {
        still += 1
        restless_in_a_row = 0
        if still >= min_still_hours and still >= still_hours_per_restless * restless {
          return heard.first_where(pulse => span.has(pulse.at) and is_steady(pulse, levels))?.at
        }
      }
      :restless => {
        restless += 1
        restless_in_a_row += 1
        if restless_in_a_row > max_restless_hours_in_a_row or restless > max_restless_hours {
          break
        }
      }
      :unwatched => if hour.to == span.to { break }  // No spell ends in an outage.
    }
  }

  none
}

// A bird at the edge of range is only heard at its loudest, which looks steady. So a still hour
// also needs a third of the pulses that the tag sent.
fn judge(heard: [Pulse], levels: Levels, listened: Duration, interval: Duration) -> Hour {
  if listened < 30m { return :unwatched }
  steady = heard.count(pulse => is_steady(pulse, levels))
  if 5 * steady >= 4 * heard.size and 3 * steady >= listened / interval {
    :still
  } else {
    :restless
  }
}

// Returns the start of each hour of the clock in which the tag was heard moving. An hour is judged
// by its own levels, so a signal that settles at a new one isn't moving. The pulses are in order.
pub fn moving_hours(pulses: [Pulse], interval: Duration) -> List<Moment> {
  by_hour(pulses)
    .filter(heard => {
      var tally: Tally = Map()
      for pulse in heard { tally.increment(pulse.reception) }

      levels = median_levels(tally)
      steady = heard.count(pulse => is_steady(pulse, levels))
      interval * (3 * heard.size) >= 1h and 5 * steady < 4 * heard.size
    })
    .map(heard => heard[0].at.round_down(1h))
}

fn is_steady(pulse: Pulse, levels: Levels) -> Bool {
  levels.get(pulse.reception.antenna) is some(level)
    and (pulse.reception.signal - level).abs() <= max_swing
}

// Of two middle signals, the median is the stronger.
fn median_levels(tally: Tally) -> Levels {
  var levels: Levels = Map()
  for antenna, counts in tally.entry_list().group_by(count => count.key.antenna) {
    var to_skip = counts.sum(count => count.value) / 2
    for count in counts.sorted_by(each => each.key.signal) {
      if 0 <= to_skip < count.value { levels[antenna] = count.key.signal }
      to_skip -= count.value
    }
  }

  levels
}

fn by_hour(pulses: [Pulse]) -> List<[Pulse]> { pulses.chunks_by(pulse => pulse.at.round_down(1h)) }

fn pulses_in(pulses: [Pulse], span: Span) -> [Pulse] {
  pulses[
    pulses.partition_point(pulse => pulse.at < span.from)..pulses.partition_point(
      pulse => pulse.at <= span.to
    )
  ]
}
