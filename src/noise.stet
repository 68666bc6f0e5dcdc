// Tells the chains that a tag sent from those that random noise made. fences.stet deals with noise
// that keeps a rhythm.
import ./chains { Chain, could_send, max_beats, tolerance }
import ./pulses { count_between, Pulse }
import ./tags { Tag }

// Noise that imitates a code once a second gets a chain past this about once in three years.
pub const max_chance = 1e-8

// The noise around a chain is measured for at least this long on each side.
const min_surroundings = 1m

// The total width of the windows in which a pulse would continue a chain.
const target_width = List.filled_by(max_beats, i => 2 * tolerance(i + 1).float_seconds()).sum()

pub fn outside_storms(pulses: [Pulse]) -> List<Pulse> {
  claim every tag: Tag {
    if could_send(tag, pulses) { result == pulses }
  }

  prove every tag: Tag {
    every pulse in pulses {
      if could_send(tag, pulses) { not is_drowned(pulse.at, pulses) }
    }
  } by {
    tag_is_not_drowned(tag, pulse.at, pulses)
  }

  pulses.filter(pulse => not is_drowned(pulse.at, pulses))
}

// Whether the noise at that time would keep a chain going more often than not. A chain has to stop
// there, or a bird's visit would last as long as a storm that began during it.
fn is_drowned(at: Moment, pulses: [Pulse]) -> Bool {
  (from, to) = (at - min_surroundings, at + min_surroundings)
  chance_of_random_link(count_between(pulses, from, to), to - from) > 0.5
}

// A tag alone sends at most 121 pulses in two minutes.
proof fn tag_is_not_drowned(tag: Tag, at: Moment, pulses: [Pulse]) {
  require could_send(tag, pulses)
  claim not is_drowned(at, pulses)

  chains.sent_in_order(tag, pulses)
  prove 0 <= count_between(pulses, at - 1m, at + 1m) <= 121
}

// Keeps the chains that random noise is too unlikely to have made. `pulses` is all that was heard
// with the tag's code, in order of time.
pub fn beyond_chance(found: [Chain], pulses: [Pulse], tag: Tag) -> List<Chain> {
  claim every chain in result { found.has(chain) }
  claim if could_send(tag, pulses) and found.size == 1 and found[0].pulses == pulses {
    result == found
  }

  found.filter(chain => chance_of(chain, pulses, tag) <= max_chance)
}

// Estimates the chance that random noise, as dense as the other pulses nearby, would continue from
// the chain's first pulse for as long as the chain does. So the more noise, the more pulses it
// takes.
fn chance_of(chain: Chain, pulses: [Pulse], tag: Tag) -> F64 {
  claim if could_send(tag, pulses) and chain.pulses == pulses { result == 0.0 }

  proof chains.sent_in_order(tag, pulses)
  surroundings = max(tag.interval * max_beats, min_surroundings)
  (from, to) = (chain.start() - surroundings, chain.end() + surroundings)
  others = count_between(pulses, from, to) - chain.pulses.size
  if others == 0 { return 0.0 }  // So would `pow`, but a proof can't follow that.
  chance_of_random_link(others, to - from).pow(F64(chain.pulses.size - 1))
}

// How many of `count` pulses, scattered over `length`, are expected to continue a given chain.
fn chance_of_random_link(count: Int, length: Duration) -> F64 {
  F64(count) * target_width / length.float_seconds()
}
