// Tells from one receiver's pulses whether a tag is lying still or moving. A bird's signal swings
// as it moves, but a tag on the ground is heard at the same strength day and night.
import ./coverage { Coverage, Listening, Span }
import ./pulses { are_in_order, Bearing, Pulse, Reception, Signal }

const min_still_hours = 48  // No bird roosts for that long.

// Rain or a tide can disturb a signal for an hour or two, if that's rare.
const max_restless_hours_in_a_row = 2
const still_hours_per_restless = 4

// A spell with more is so long that one of its halves is a spell too.
const max_restless_hours = 2 * min_still_hours / still_hours_per_restless

const max_swing = 4  // In dB, either way.

// Noise can discredit the pulses just before it, so a spell waits this long after its last hour.
const settling_time = 2h

type Hour = still | restless | unwatched

// How many pulses had each signal, on each antenna.
type Tally = Map<Reception, Int>

spec fn has_only(tally: Tally, reception: Reception, count: Int) -> Bool {
  (tally.get(reception) else 0) == count and every key, _ in tally { key == reception }
}

// The usual signal on each antenna.
type Levels = Map<Bearing?, Signal>

// Two days of lying still. It was known once the receiver had reported up to `known_at`.
pub data Spell { since: Moment, known_at: Moment }

// Whether the span is two days or more, and the receiver listened throughout, and heard a third of
// the tag's pulses in any hour of it.
spec fn is_well_heard(span: Span, pulses: [Pulse], interval: Duration, counted: Coverage) -> Bool {
  span.from >= Moment.epoch()
    and span.length() >= 48h
    and 1s <= interval <= 10m
    and are_in_order(pulses)
    and counted.covers(span)
    and every hour: Span {
      if hour.length() == 1h and span.from <= hour.from and hour.to <= span.to {
        3 * pulses.count(pulse => hour.has(pulse.at)) >= 1h / interval
      }
    }
}

// Whether the tag was well heard, always at one level, and the receiver reported 3 hours more.
spec fn plainly_lies_still(pulses: [Pulse], interval: Duration, listening: Listening) -> Bool {
  pulses.first() is some(first)
    and pulses.last() is some(last)
    and first.at <= last.at
    and is_well_heard(Span { from: first.at, to: last.at }, pulses, interval, listening.counted)
    and listening.reported.covers(Span { from: last.at, to: last.at + 3h })
    and every pulse in pulses { pulse.reception == first.reception }
}

// Returns the first spell from `from` on. Each hour of the clock is tried as a spell's last, by
// only what had been heard when it ended, so no later hour can change the answer. The pulses are in
// order. A spell skips the hours that aren't counted, but any that are reported let it settle.
pub fn first_spell(
  from: Moment,
  all_pulses: [Pulse],
  interval: Duration,
  listening: Listening,
) -> Spell? {
  // A spell begins with a pulse, and isn't known until the receiver has reported to 49 hours later.
  claim if result is some(spell) and are_in_order(all_pulses) and from >= Moment.epoch() {
    from <= spell.since
      and spell.since + 49h <= spell.known_at
      and (any span in listening.reported.spans { spell.known_at <= span.to })
      and any pulse in all_pulses { pulse.at == spell.since }
  }

  spec is_plain = plainly_lies_still(all_pulses, interval, listening) and from <= all_pulses[0].at
  claim if is_plain { result is not none }

  // The spell's first hour may begin before `from`, and has to be still as a whole too.
  pulses = all_pulses[all_pulses.partition_point(pulse => pulse.at < from - 1h)..]
  start = max(from, try pulses.first()?.at)
  var recent: Tally = Map(), oldest = 0
  hours = by_hour(pulses)
  prove if is_plain { pulses == all_pulses and start == pulses[0].at }
  for done, heard in hours {
    invariant if is_plain {
      done < hours.size
        and has_only(recent, pulses[0].reception, hours[..done].sum(hour => hour.size) - oldest)
    }

    latest = heard[heard.size - 1].at

    // A tag's levels are those of the last two days.
    prove if is_plain {
      every pulse in heard { pulse.reception == pulses[0].reception }
    }

    spec tallied = hours[..done].sum(hour => hour.size)
    prove tallied + heard.size <= pulses.size and oldest >= 0
    for i, pulse in heard {
      invariant if is_plain { has_only(recent, pulses[0].reception, tallied + i - oldest) }

      recent.increment(pulse.reception)
    }

    while pulses[oldest].at < latest - 1h * min_still_hours {
      invariant if is_plain {
        has_only(recent, pulses[0].reception, tallied + heard.size - oldest)
      }

      recent[pulses[oldest].reception] -= 1
      oldest += 1
    }

    levels = median_levels(recent)
    spec is_last = is_plain and done == hours.size - 1
    prove if is_last {
      tallied + heard.size == pulses.size and latest == pulses[pulses.size - 1].at
    }

    prove if is_last {
      levels.get(pulses[0].reception.antenna) == pulses[0].reception.signal
    }

    prove if is_last {
      every pulse in pulses { is_steady(pulse, levels) }
    }

    end = heard.last_where(pulse => is_steady(pulse, levels))?.at else continue
    prove if is_last { end == latest }
    if end - start < 1h * (min_still_hours - 1) { continue }
    searched = Span { from: start, to: end }
    since = still_since(searched, pulses, levels, interval, listening.counted) else continue
    prove end.round_down(1h) == latest.round_down(1h)
    hour_end = latest.round_down(1h) + 1h
    prove end <= hour_end
    known_at = try listening.reported.first_listening(hour_end + settling_time)
    return Spell { since, known_at }
  }

  none
}

// Counts hours back from the end of `span` until they make a spell, and returns when that began.
fn still_since(
  span: Span,
  pulses: [Pulse],
  levels: Levels,
  interval: Duration,
  counted: Coverage,
) -> Moment? {
  claim if result is some(since) and are_in_order(pulses) and span.from >= Moment.epoch() {
    span.from <= since and span.to - since >= 47h and any pulse in pulses { pulse.at == since }
  }

  spec is_plain = is_well_heard(span, pulses, interval, counted)
    and every pulse in pulses { is_steady(pulse, levels) }
  claim if is_plain { result is not none }

  var still = 0, restless = 0, restless_in_a_row = 0, end = span.to
  while end >= span.from {
    invariant 0 <= still
    invariant span.from < Moment.epoch() or span.to.micros() - end.micros() >= still * 3_600_000_000
    invariant if is_plain {
      restless == 0 and still < 48 and span.to.micros() - end.micros() == still * 3_600_000_000
    }

    hour = Span { from: end - 1h, to: end }
    end = hour.from
    heard = pulses_in(pulses, hour)
    prove if is_plain {
      counted.covers(hour) and 3 * heard.size >= 1h / interval and heard.size > 0
    }

    prove if is_plain {
      heard.count(pulse => is_steady(pulse, levels)) == heard.size and span.has(heard[0].at)
    }

    // The first hour only counts if its pulses from the span's start on are enough by themselves.
    listened = counted.time_in(hour)
    if hour.from < span.from {
      inside = pulses_in(heard, Span { from: span.from, to: hour.to })
      if judge(inside, levels, listened, interval) is not :still { break }
    }

    match judge(heard, levels, listened, interval) {
      :still => {
        still += 1
        restless_in_a_row = 0
        if still >= min_still_hours and still >= still_hours_per_restless * restless {
          return heard.first_where(pulse => span.has(pulse.at) and is_steady(pulse, levels))?.at
        }
      }
      :restless => {
        restless += 1
        restless_in_a_row += 1
        if restless_in_a_row > max_restless_hours_in_a_row or restless > max_restless_hours {
          break
        }
      }
      :unwatched => if hour.to == span.to { break }  // No spell ends in an outage.
    }
  }

  none
}

// A bird at the edge of range is only heard at its loudest, which looks steady. So a still hour
// also needs a third of the pulses that the tag sent.
fn judge(heard: [Pulse], levels: Levels, listened: Duration, interval: Duration) -> Hour {
  if listened < 30m { return :unwatched }
  steady = heard.count(pulse => is_steady(pulse, levels))
  if 5 * steady >= 4 * heard.size and 3 * steady >= listened / interval {
    :still
  } else {
    :restless
  }
}

// Returns the start of each hour of the clock in which the tag was heard moving. An hour is judged
// by its own levels, so a signal that settles at a new one isn't moving. The pulses are in order.
pub fn moving_hours(pulses: [Pulse], interval: Duration) -> List<Moment> {
  by_hour(pulses)
    .filter(heard => {
      var tally: Tally = Map()
      for pulse in heard { tally.increment(pulse.reception) }

      levels = median_levels(tally)
      steady = heard.count(pulse => is_steady(pulse, levels))
      interval * (3 * heard.size) >= 1h and 5 * steady < 4 * heard.size
    })
    .map(heard => heard[0].at.round_down(1h))
}

fn is_steady(pulse: Pulse, levels: Levels) -> Bool {
  levels.get(pulse.reception.antenna) is some(level)
    and (pulse.reception.signal - level).abs() <= max_swing
}

// Of two middle signals, the median is the stronger.
fn median_levels(tally: Tally) -> Levels {
  claim every reception, count in tally {
    if count > 0 and has_only(tally, reception, count) {
      result.get(reception.antenna) == reception.signal
    }
  }

  var levels: Levels = Map()
  entries = tally.entry_list()
  spec is_single = entries.size == 1 and entries[0].value > 0
  prove entries.size < 2 or entries[0].key != entries[1].key
  by_antenna = entries.group_by(count => count.key.antenna)
  for antenna, counts in by_antenna {
    invariant if is_single {
      _rest.has(entries[0].key.antenna)
        or levels.get(entries[0].key.antenna) == entries[0].key.signal
    }

    prove if is_single { counts == entries and antenna == entries[0].key.antenna }
    var to_skip = counts.sum(count => count.value) / 2
    for done, count in counts.sorted_by(each => each.key.signal) {
      invariant if is_single {
        if done == 0 {
          to_skip == entries[0].value / 2
        } else {
          levels.get(antenna) == entries[0].key.signal
        }
      }

      if 0 <= to_skip < count.value { levels[antenna] = count.key.signal }
      to_skip -= count.value
    }
  }

  levels
}

fn by_hour(pulses: [Pulse]) -> List<[Pulse]> {
  claim every hour in result {
    every pulse in hour {
      pulses.has(pulse) and pulse.at.round_down(1h) == hour[0].at.round_down(1h)
    }
  }

  claim result.sum(hour => hour.size) == pulses.size
  claim if result.last() is some(hour) { hour.last() == pulses.last() }

  pulses.chunks_by(pulse => pulse.at.round_down(1h))
}

fn pulses_in(pulses: [Pulse], span: Span) -> [Pulse] {
  claim if are_in_order(pulses) {
    every pulse in result { span.has(pulse.at) }
  }

  claim if are_in_order(pulses) { result.size == pulses.count(pulse => span.has(pulse.at)) }

  pulses[
    pulses.partition_point(pulse => pulse.at < span.from)..pulses.partition_point(
      pulse => pulse.at <= span.to
    )
  ]
}
