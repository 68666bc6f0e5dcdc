// Tells the chains that a tag sent from those that noise made.
import ./chains { beats_heard, Chain, could_send, max_beats, min_pulses, tolerance }
import ./pulses { Pulse, pulse_length }
import ./tags { Tag }

// Noise that imitates a code once a second gets a chain past this about once in three years.
pub const max_chance = 1e-8

// The noise around a chain is measured for at least this long on each side.
const min_surroundings = 1m

// A machine may keep a single rhythm for a few ticks by luck, but not for this long.
const min_clear_time = 1h

// A pulse is timed by its strongest detection, which may be an echo. So one tag can make several
// chains, and pulses that are this close to its beats are in its own rhythm.
pub const echo_slack = pulse_length + tolerance(1)

// The total width of the windows in which a pulse would continue a chain.
const target_width = List.filled_by(max_beats, i => 2 * tolerance(i + 1).float_seconds()).sum()

pub fn outside_storms(pulses: [Pulse]) -> List<Pulse> {
  claim every tag: Tag {
    if could_send(tag, pulses) { result == pulses }
  }

  prove every tag: Tag {
    every pulse in pulses {
      if could_send(tag, pulses) { not is_drowned(pulse.at, pulses) }
    }
  } by {
    tag_is_not_drowned(tag, pulse.at, pulses)
  }

  pulses.filter(pulse => not is_drowned(pulse.at, pulses))
}

// Whether the noise at that time would keep a chain going more often than not. A chain has to stop
// there, or a bird's visit would last as long as a storm that began during it.
fn is_drowned(at: Moment, pulses: [Pulse]) -> Bool {
  (from, to) = (at - min_surroundings, at + min_surroundings)
  chance_of_link(count_between(pulses, from, to), to - from) > 0.5
}

// A tag alone sends at most 121 pulses in two minutes.
proof fn tag_is_not_drowned(tag: Tag, at: Moment, pulses: [Pulse]) {
  require could_send(tag, pulses)
  claim not is_drowned(at, pulses)

  chains.sent_in_order(tag, pulses)
  prove 0 <= count_between(pulses, at - 1m, at + 1m) <= 121
}

// Whether the part is some of the chain's pulses, one after another.
spec fn is_part_of(part: Chain, whole: Chain) -> Bool {
  any from in 0..whole.pulses.size { part.pulses.is_prefix_of(whole.pulses[from..]) }
}

// `found` are the tag's chains, and `pulses` is all that was heard with its code, in order of time.
// The chains are returned in the order that they start.
pub fn credible(found: [Chain], pulses: [Pulse], tag: Tag) -> List<Chain> {
  claim every chain in result {
    any whole in found { is_part_of(chain, whole) }
  }

  // A chain is believed if nothing else was heard.
  spec is_alone = could_send(tag, pulses) and found.size == 1 and found[0].pulses == pulses
  claim if is_alone { result == found }

  proof chains.sent_in_order(tag, pulses)
  regular = found.filter(chain => chance_of(chain, pulses, tag) <= max_chance)
  regular_pulses = regular.flat_map(chain => chain.pulses).sorted_by(pulse => pulse.at)
  regular
    .flat_map(chain => clear_parts(chain, regular_pulses, tag))
    .filter(part => chance_of(part, pulses, tag) <= max_chance)
    .sorted_by(part => part.start())
}

// A tag keeps one rhythm. A machine that ticks several times in each of the tag's intervals isn't
// random, so it makes long chains, but it makes several of them at once. So a stretch of a chain is
// crowded if other rhythms have half as many pulses in that time.
//
// A crowded chain keeps its long stretches that aren't. Otherwise a fence that's on for one night
// would wipe out the week before and the week after, and a fall with them.
fn clear_parts(chain: Chain, regular_pulses: [Pulse], tag: Tag) -> List<Chain> {
  claim every part in result { is_part_of(part, chain) }
  claim if regular_pulses.size == chain.pulses.size { result == [chain] }

  size = chain.pulses.size
  excess = crowding(chain, regular_pulses, tag)
  if excess[size - 1] <= 0 { return [chain] }

  var least_from = copy excess
  for i in reverse 1..size { least_from[i - 1] = min(least_from[i - 1], least_from[i]) }

  var parts = List<Chain>(), from = 0
  while from < size {
    // The longest stretch from here that isn't crowded.
    to = least_from.partition_point(least => least <= excess[from])
    if to - from >= min_pulses
        and chain.pulses[to - 1].at - chain.pulses[from].at >= min_clear_time {
      parts.push(chain.part(from, to, tag))
      from = to
    } else {
      from += 1
    }
  }

  parts
}

// Returns a running total for each of the chain's pulses, which goes up by two for a pulse in
// another rhythm, and down by one for its own. So a stretch is crowded just if the total rises.
fn crowding(chain: Chain, regular_pulses: [Pulse], tag: Tag) -> List<Int> {
  claim result.size == chain.pulses.size
  claim if regular_pulses.size == chain.pulses.size { result[result.size - 1] <= 0 }

  var totals = List<Int>(), echoes = 0
  for i, pulse in chain.pulses {
    invariant echoes >= 0 and totals.size == i
    invariant i == 0 or totals[i - 1] <= 2 * (regular_pulses.size - i)

    if i > 0 {
      echoes += beats_heard(chain.pulses[i - 1].at, pulse.at, tag, regular_pulses, echo_slack)
    }

    others = count_between(regular_pulses, chain.start(), pulse.at) - (i + 1) - echoes
    totals.push(2 * others - i)
  }

  totals
}

// Estimates the chance that random noise, as dense as the other pulses nearby, would continue from
// the chain's first pulse for as long as the chain does. So the more noise, the more pulses it
// takes.
fn chance_of(chain: Chain, pulses: [Pulse], tag: Tag) -> F64 {
  claim if could_send(tag, pulses) and chain.pulses == pulses { result == 0.0 }

  proof chains.sent_in_order(tag, pulses)
  surroundings = max(tag.interval * max_beats, min_surroundings)
  (from, to) = (chain.start() - surroundings, chain.end() + surroundings)
  others = count_between(pulses, from, to) - chain.pulses.size
  if others == 0 { return 0.0 }  // So would `pow`, but a proof can't follow that.
  chance_of_link(others, to - from).pow(F64(chain.pulses.size - 1))
}

// How many of `count` pulses, scattered over `length`, are expected to continue a given chain.
fn chance_of_link(count: Int, length: Duration) -> F64 {
  F64(count) * target_width / length.float_seconds()
}

pub fn count_between(pulses: [Pulse], from: Moment, to: Moment) -> Int {
  pulses.partition_point(pulse => pulse.at <= to) - pulses.partition_point(pulse => pulse.at < from)
}
