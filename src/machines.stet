// Tells a tag's chain from a lucky run of a machine's ticks. An electric fence that's only heard
// now and then continues a chain far more often than random noise does, and seldom makes two long
// ones at once. But the ticks that were left out of the chain show how often it does.
//
// A bird's own chain can also run on into a machine's ticks, or take them in place of its pulses.
// The rest of the chain says nothing about those, so each pulse is judged by what's around it.
import ./chains { Chain, could_send, off_beat, successors }
import ./noise { echo_slack, max_chance }
import ./pulses { Pulse }
import ./tags { Tag }

// On each side of a pulse. A faint fence takes this long to be heard often enough to judge.
const surroundings = 10m

// On each side of a pulse, this many others are enough to show a machine's rhythm.
const neighbors = 64

// How far three of a machine's ticks may be from evenly spaced.
const tick_slack = 10ms

// Random noise passes for a machine's rhythm at about one in a million of a bird's pulses.
const max_chance_of_rhythm = 1e-6

// A pulse that went to no bird, and whether another such pulse follows it as the tag's would.
data Stray { at: Moment, is_continued: Bool }

// Keeps what no machine nearby could have made of the chains, in the order that they start.
// `unexplained` are the pulses that went to no bird, in order of time.
pub fn rule_out(found: [Chain], unexplained: [Pulse], tag: Tag) -> List<Chain> {
  claim every chain in result {
    any whole in found { is_taken_from(chain, whole, tag) }
  }

  claim if unexplained.is_empty() { result == found }

  if found.is_empty() or unexplained.is_empty() { return copy found }
  next = successors(unexplained, tag)
  strays = List.filled_by(unexplained.size, i => {
    Stray { at: unexplained[i].at, is_continued: next[i] is not none }
  })

  ticks = likely_ticks(unexplained, next)
  found
    .flat_map(chain => without_ticks(chain, ticks, tag))
    .filter(chain => not could_be_ticks(chain, strays, tag))
    .sorted_by(chain => chain.start())
}

spec fn is_taken_from(part: Chain, whole: Chain, tag: Tag) -> Bool {
  part == whole
    or (could_send(tag, part.pulses) and every pulse in part.pulses { whole.pulses.has(pulse) })
}

// The times of the pulses that keep the tag's spacing with another, or are one of three in a row
// that are evenly spaced. That leaves out most random noise, which would crowd out a machine's
// ticks.
fn likely_ticks(unexplained: [Pulse], next: [Size?]) -> List<Moment> {
  times = unexplained.map(pulse => pulse.at)
  var is_tick = List.filled(times.size, false)
  for i, time in times {
    if next[i] is some(later) {
      for member in [i, later] { is_tick[member] = true }
    }

    if i >= 2 and ((time - times[i - 1]) - (times[i - 1] - times[i - 2])).abs() <= tick_slack {
      for member in i - 2..=i { is_tick[member] = true }
    }
  }

  List.filled_by(times.size, i => i).filter(i => is_tick[i]).map(i => times[i])
}

fn without_ticks(chain: Chain, ticks: [Moment], tag: Tag) -> List<Chain> {
  claim every part in result { is_taken_from(part, chain, tag) }

  kept = chain.pulses.filter(pulse => not is_on_a_tick(pulse.at, ticks, tag))
  if kept.size == chain.pulses.size { [chain] } else { chains.find(kept, tag) }
}

// Whether a machine was due to tick at that time. If so, many of its other ticks are just twice as
// far away as another is, whatever its period and whichever of them were missed.
fn is_on_a_tick(at: Moment, ticks: [Moment], tag: Tag) -> Bool {
  next = ticks.partition_point(tick => tick < at)
  before = distances(at, ticks, next - 1, step: -1)
  after = distances(at, ticks, next, step: 1)

  // If the machine has only one other rhythm, twice as far is in the chain's own.
  others = (before.first_items(8) + after.first_items(8)).filter(gap => not is_in_rhythm(gap, tag))
  ratio = if 2 * others.count(gap => is_in_rhythm(gap * 2, tag)) > others.size { 3 } else { 2 }

  pairs = count_pairs(before, ratio, tag) + count_pairs(after, ratio, tag)
  if pairs == 0 { return false }
  expected = pairs_by_chance(before) + pairs_by_chance(after)
  var chance = 1.0
  for count in 1..=pairs { chance *= expected / F64(count) }

  chance <= max_chance_of_rhythm
}

// How far `at` is from the nearest ticks in its surroundings, nearest first. It goes through them
// from `first`, by `step`.
fn distances(at: Moment, ticks: [Moment], first: Int, step: Int) -> List<Duration> {
  var gaps = List<Duration>()
  for i in 0..neighbors {
    tick = ticks.get(first + step * i) else break
    gap = (tick - at).abs()
    if gap > surroundings { break }
    gaps.push(gap)
  }

  gaps
}

// Counts the gaps that are `ratio` times as long as another, which isn't in the tag's rhythm.
fn count_pairs(gaps: [Duration], ratio: Int, tag: Tag) -> Int {
  var pairs = 0, far = 0
  for gap in gaps {
    due = gap * ratio
    while far < gaps.size and gaps[far] < due - tick_slack { far += 1 }

    if far == gaps.size { break }
    if gaps[far] <= due + tick_slack and not is_in_rhythm(gap, tag) { pairs += 1 }
  }

  pairs
}

// How many such pairs random noise would make, if it was as dense as the ticks up to each one.
fn pairs_by_chance(gaps: [Duration]) -> F64 {
  var expected = 0.0
  for nearer, gap in gaps {
    expected += F64(nearer + 1) * tick_slack.float_seconds() / gap.float_seconds()
  }

  expected
}

// A faint bird leaves strays of its own, but they're in its rhythm.
fn is_in_rhythm(gap: Duration, tag: Tag) -> Bool { off_beat(gap, tag) <= echo_slack }

// Each link is judged by its own surroundings, so a fence at one end doesn't discredit the rest.
fn could_be_ticks(chain: Chain, strays: [Stray], tag: Tag) -> Bool {
  var chance = 1.0
  for pulse in chain.pulses[1..] {
    chance *= chance_of_link(pulse.at, chain, strays, tag)
    if chance <= max_chance { return false }
  }

  true
}

// The share of the strays around one of the chain's pulses that are continued.
fn chance_of_link(at: Moment, chain: Chain, strays: [Stray], tag: Tag) -> F64 {
  (from, to) = (at - surroundings, at + surroundings)
  var others = 0, continued = 0
  for stray in strays[strays.partition_point(stray => stray.at < from)..] {
    if stray.at > to { break }
    if is_in_rhythm((stray.at - at).abs(), tag) { continue }
    others += 1
    if stray.is_continued { continued += 1 }
  }

  // A machine that ticks less often than the chain does can only explain that much of it.
  F64(continued) / F64(max(others, noise.count_between(chain.pulses, from, to)))
}
