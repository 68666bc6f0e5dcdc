// Finds the pulses whose spacing fits a tag. That's only the first test, which noise may pass too.
import ./pulses { Pulse }
import ./tags { Tag }

pub const min_pulses = 4

// A beat is one of a tag's intervals. Two pulses this many beats apart have 9 missed between them.
pub const max_beats = 10

// How far a pulse may be from where it's due. A tag's clock drifts, so this grows with the wait.
pub fn tolerance(beats: Int) -> Duration { 4ms + 1ms * beats }

// `beats` counts from the first pulse to the last.
pub data Chain { pulses: List<Pulse>, beats: Int } where pulses.size >= min_pulses

pub fn Chain.start(self) -> Moment { @pulses[0].at }
pub fn Chain.end(self) -> Moment { @pulses[@pulses.size - 1].at }

pub fn Chain.part(self, from: Size, to: Size, tag: Tag) -> Chain {
  pulses = @pulses[from..to]
  gaps = List.filled_by(pulses.size - 1, i => pulses[i + 1].at - pulses[i].at)
  Chain { pulses, beats: gaps.sum(gap => nearest_beats(gap, tag)) }
}

// Whether the part is some of the chain's pulses, one after another.
pub spec fn is_part_of(part: Chain, whole: Chain) -> Bool {
  any from in 0..whole.pulses.size { part.pulses.is_prefix_of(whole.pulses[from..]) }
}

pub fn nearest_beats(gap: Duration, tag: Tag) -> Int { (gap + tag.interval / 2) / tag.interval }

// How far the gap is from a whole number of beats, beyond what the tag's drift allows.
pub fn off_beat(gap: Duration, tag: Tag) -> Duration {
  beats = nearest_beats(gap, tag)
  max((gap - tag.interval * beats).abs() - tolerance(beats), 0s)
}

// Counts the tag's beats between two of its pulses that have one of `pulses` within `slack`.
pub fn beats_heard(from: Moment, to: Moment, tag: Tag, pulses: [Pulse], slack: Duration) -> Int {
  claim result >= 0

  beats = nearest_beats(to - from, tag)
  var heard = 0
  for beat in 1..beats {
    due = from + (to - from) * beat / beats
    next = pulses.get(pulses.partition_point(pulse => pulse.at < due - slack)) else break
    if next.at <= due + slack { heard += 1 }
  }

  heard
}

pub spec fn is_spaced_for(tag: Tag, earlier: Moment, later: Moment) -> Bool {
  any beats in 1..=10 {
    error = later.micros() - earlier.micros() - beats * tag.interval.micros()
    error.abs() <= 4_000 + beats * 1_000
  }
}

// Whether the tag could have sent all of these pulses, one after another.
pub spec fn could_send(tag: Tag, pulses: [Pulse]) -> Bool {
  (every pulse in pulses { tag.fitted <= pulse.at <= tag.expires })
    and every i in 1..pulses.size { is_spaced_for(tag, pulses[i - 1].at, pulses[i].at) }
}

// A tag's pulses are at least 995 ms apart.
pub proof fn sent_in_order(tag: Tag, pulses: [Pulse]) {
  claim if could_send(tag, pulses) {
    every j, later in pulses {
      every i in 0..j {
        later.at.micros() - pulses[i].at.micros() >= 995_000 * (j - i)
      }
    }
  }
}

// The pulses have to be in order of time. No pulse is used twice, and the chains are returned in
// the order that they start.
pub fn find(pulses: [Pulse], tag: Tag) -> List<Chain> {
  claim every chain in result { chain.pulses.size >= 4 and could_send(tag, chain.pulses) }
  claim every chain in result {
    every pulse in chain.pulses { pulses.has(pulse) }
  }

  // If nothing else was heard, a tag's pulses are one chain.
  claim if pulses.size >= 4 and could_send(tag, pulses) {
    result.size == 1 and result[0].pulses == pulses
  }

  var chains = List<Chain>(), is_used = List.filled(pulses.size, false)
  for first, pulse in pulses {
    invariant if pulses.size >= 4 and could_send(tag, pulses) {
      (every used in is_used { used == (first > 0) })
        and if first == 0 {
          chains.size == 0
        } else {
          chains.size == 1 and chains[0].pulses == pulses
        }
    }

    if is_used[first] or not tag.is_on_bird(pulse.at) { continue }
    (members, beats) = follow(pulses, is_used, first, tag)

    // The pulses of a chain that's too short stay free, since noise may have led it astray.
    if members.size < min_pulses { continue }
    for member in members { is_used[member] = true }
    chains.push(Chain { pulses: members.map(member => pulses[member]), beats })
  }

  chains
}

// For each pulse, returns the position of the one that a chain could go on to.
pub fn successors(pulses: [Pulse], tag: Tag) -> List<Size?> {
  is_used = List.filled(pulses.size, false)
  List.filled_by(pulses.size, i => next_pulse(pulses, is_used, i, tag)?.0)
}

spec fn is_trail(tag: Tag, pulses: [Pulse], members: [Size]) -> Bool {
  (every member in members { member < pulses.size and tag.is_on_bird(pulses[member].at) })
    and every i in 1..members.size {
      is_spaced_for(tag, pulses[members[i - 1]].at, pulses[members[i]].at)
    }
}

// Whether the pulses are all the tag's, and none has been used.
spec fn is_clear(tag: Tag, pulses: [Pulse], is_used: [Bool]) -> Bool {
  could_send(tag, pulses) and every used in is_used { not used }
}

// Returns the positions of the pulses that follow on from `first`, and the beats that they span.
fn follow(pulses: [Pulse], is_used: [Bool], first: Size, tag: Tag) -> (List<Size>, Int) {
  require first < pulses.size and tag.is_on_bird(pulses[first].at)
  claim is_trail(tag, pulses, result.0)
  claim if is_clear(tag, pulses, is_used) {
    result.0.size == pulses.size - first and every i, member in result.0 { member == first + i }
  }

  var members: List<Size> = [first], total_beats = 0
  while next_pulse(pulses, is_used, members[members.size - 1], tag) is some((next, beats)) {
    members.push(next)
    total_beats += beats
  }

  (members, total_beats)
}

// Returns the first unused pulse that's on a beat after `previous`, and which beat that is.
fn next_pulse(pulses: [Pulse], is_used: [Bool], previous: Size, tag: Tag) -> (Size, Int)? {
  require previous < pulses.size
  claim if result is some((next, _)) {
    next < pulses.size
      and tag.is_on_bird(pulses[next].at)
      and is_spaced_for(tag, pulses[previous].at, pulses[next].at)
  }

  claim if is_clear(tag, pulses, is_used) {
    if previous + 1 < pulses.size {
      result is some((next, _)) and next == previous + 1
    } else {
      result is none
    }
  }

  proof sent_in_order(tag, pulses)
  start = pulses[previous].at
  var next = previous
  for beats in 1..=max_beats {
    invariant if is_clear(tag, pulses, is_used) {
      previous <= next <= previous + 1
        and if pulses.get(previous + 1) is some(following) {
          any later in beats..=10 {
            (following.at.micros() - start.micros() - later * tag.interval.micros()).abs()
              <= 4_000 + later * 1_000
          }
        }
    }

    due = tag.interval * beats
    next += count_before(pulses[next..], start + due - tolerance(beats))
    pulse = try pulses.get(next)
    is_on_beat = (pulse.at - start - due).abs() <= tolerance(beats)
    if is_on_beat and not is_used[next] and tag.is_on_bird(pulse.at) { return (next, beats) }
  }

  none
}

// The answer is usually small and the list long, so this searches outward from the front.
fn count_before(pulses: [Pulse], at: Moment) -> Size {
  claim result <= pulses.size
  claim result == 0 or pulses[result - 1].at < at
  claim result == pulses.size or pulses[result].at >= at

  var reach: Size = 8
  while reach < pulses.size and pulses[reach].at < at { reach *= 2 }

  pulses.first_items(reach).partition_point(pulse => pulse.at < at)
}
