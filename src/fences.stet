// Tells a tag's pulses from the ticks of an electric fence, or of any machine that keeps a rhythm.
// Ticks aren't random, so they make chains that noise.stet believes. There are three checks, in
// this order, and each catches a fence that the other two miss.
//
// 1. `clear_parts` catches a fence that's well heard. It makes long chains in several rhythms at
//    once, which take up its ticks. So until those chains are dropped, it leaves the other checks
//    no strays to go by.
// 2. `without_ticks` catches a fence that a bird's own chain runs on into, or whose ticks stand in
//    for its pulses. The other checks judge long stretches, so the bird's hours would vouch for
//    those ticks. This one judges each pulse by the rhythm of the strays around it.
// 3. `could_be_ticks` catches a fence that's only heard now and then. It seldom makes two long
//    chains at once, and too few of its ticks are heard to show its rhythm. But its strays show
//    how often it continues a chain by luck.
//
// A stray is a pulse that went to no bird. So identify.stet calls `uncrowded` for each tag first,
// and `rule_out` for the other two checks once it knows the strays.
import ./chains {
  beats_heard, Chain, could_send, is_part_of, min_pulses, off_beat, successors, tolerance,
}
import ./noise { max_chance }
import ./pulses { count_between, Pulse, pulse_length }
import ./tags { Tag }

// A fence may keep a single rhythm for a few ticks by luck, but not for this long.
const min_clear_time = 1h

// A pulse is timed by its strongest detection, which may be an echo. So one tag can make several
// chains, and pulses that are this close to its beats are in its own rhythm.
const echo_slack = pulse_length + tolerance(1)

// On each side of a pulse. A faint fence takes this long to be heard often enough to judge.
const surroundings = 10m

// On each side of a pulse, this many others are enough to show a fence's rhythm.
const neighbors = 64

// On each side of a pulse, this many of the nearest ticks vote on whether the fence has just one
// other rhythm. It takes several to outvote some random noise, and more would only cost time.
const voters = 8

// How far three of a fence's ticks may be from evenly spaced.
const tick_slack = 10ms

// Random noise passes for a fence's rhythm at about one in a million of a bird's pulses.
const max_chance_of_rhythm = 1e-6

// ## Chains that are crowded by other rhythms

// Keeps the clear parts of the tag's chains. Those that random noise made are already gone.
pub fn uncrowded(regular: [Chain], tag: Tag) -> List<Chain> {
  claim every part in result {
    any whole in regular { is_part_of(part, whole) }
  }

  claim if regular.size == 1 { result == regular }

  regular_pulses = regular.flat_map(chain => chain.pulses).sorted_by(pulse => pulse.at)
  regular.flat_map(chain => clear_parts(chain, regular_pulses, tag))
}

// A tag keeps one rhythm. A fence that ticks several times in each of the tag's intervals isn't
// random, so it makes long chains, but it makes several of them at once. So a stretch of a chain is
// crowded if other rhythms have half as many pulses in that time.
//
// A crowded chain keeps its long stretches that aren't. Otherwise a fence that's on for one night
// would wipe out the week before and the week after, and a fall with them.
fn clear_parts(chain: Chain, regular_pulses: [Pulse], tag: Tag) -> List<Chain> {
  claim every part in result { is_part_of(part, chain) }
  claim if regular_pulses.size == chain.pulses.size { result == [chain] }

  size = chain.pulses.size
  excess = crowding(chain, regular_pulses, tag)
  if excess[size - 1] <= 0 { return [chain] }

  var least_from = copy excess
  for i in reverse 1..size { least_from[i - 1] = min(least_from[i - 1], least_from[i]) }

  var parts = List<Chain>(), from = 0
  while from < size {
    // The longest stretch from here that isn't crowded.
    to = least_from.partition_point(least => least <= excess[from])
    if to - from >= min_pulses
        and chain.pulses[to - 1].at - chain.pulses[from].at >= min_clear_time {
      parts.push(chain.part(from, to, tag))
      from = to
    } else {
      from += 1
    }
  }

  parts
}

// Returns a running total for each of the chain's pulses, which goes up by two for a pulse in
// another rhythm, and down by one for its own. So a stretch is crowded just if the total rises.
fn crowding(chain: Chain, regular_pulses: [Pulse], tag: Tag) -> List<Int> {
  claim result.size == chain.pulses.size
  claim if regular_pulses.size == chain.pulses.size { result[result.size - 1] <= 0 }

  var totals = List<Int>(), echoes = 0
  for i, pulse in chain.pulses {
    invariant echoes >= 0 and totals.size == i
    invariant i == 0 or totals[i - 1] <= 2 * (regular_pulses.size - i)

    if i > 0 {
      echoes += beats_heard(chain.pulses[i - 1].at, pulse.at, tag, regular_pulses, echo_slack)
    }

    others = count_between(regular_pulses, chain.start(), pulse.at) - (i + 1) - echoes
    totals.push(2 * others - i)
  }

  totals
}

// ## What the strays show

// A stray is continued if another follows it as the tag's next pulse would.
data Stray { at: Moment, is_continued: Bool }

// Keeps what no fence nearby could have made of the chains, in the order that they start.
// The strays are in order of time.
pub fn rule_out(found: [Chain], strays: [Pulse], tag: Tag) -> List<Chain> {
  claim every chain in result {
    any whole in found { is_taken_from(chain, whole, tag) }
  }

  claim if strays.is_empty() { result == found }

  if found.is_empty() or strays.is_empty() { return copy found }
  next = successors(strays, tag)
  marked = List.filled_by(strays.size, i => {
    Stray { at: strays[i].at, is_continued: next[i] is not none }
  })

  ticks = likely_ticks(strays, next)
  found
    .flat_map(chain => without_ticks(chain, ticks, tag))
    .filter(chain => not could_be_ticks(chain, marked, tag))
    .sorted_by(chain => chain.start())
}

spec fn is_taken_from(part: Chain, whole: Chain, tag: Tag) -> Bool {
  part == whole
    or (could_send(tag, part.pulses) and every pulse in part.pulses { whole.pulses.has(pulse) })
}

// The times of the pulses that keep the tag's spacing with another, or are one of three in a row
// that are evenly spaced. That leaves out most random noise, which would crowd out a fence's
// ticks.
fn likely_ticks(strays: [Pulse], next: [Size?]) -> List<Moment> {
  times = strays.map(pulse => pulse.at)
  var is_tick = List.filled(times.size, false)
  for i, time in times {
    if next[i] is some(later) {
      for member in [i, later] { is_tick[member] = true }
    }

    if i >= 2 and ((time - times[i - 1]) - (times[i - 1] - times[i - 2])).abs() <= tick_slack {
      for member in i - 2..=i { is_tick[member] = true }
    }
  }

  List.filled_by(times.size, i => i).filter(i => is_tick[i]).map(i => times[i])
}

fn without_ticks(chain: Chain, ticks: [Moment], tag: Tag) -> List<Chain> {
  claim every part in result { is_taken_from(part, chain, tag) }

  kept = chain.pulses.filter(pulse => not is_on_a_tick(pulse.at, ticks, tag))
  if kept.size == chain.pulses.size { [chain] } else { chains.find(kept, tag) }
}

// Whether a fence was due to tick at that time. If so, many of its other ticks are just twice as
// far away as another is, whatever its period and whichever of them were missed.
fn is_on_a_tick(at: Moment, ticks: [Moment], tag: Tag) -> Bool {
  next = ticks.partition_point(tick => tick < at)
  before = distances(at, ticks, next - 1, step: -1)
  after = distances(at, ticks, next, step: 1)

  // If the fence has only one other rhythm, twice as far is in the chain's own, where the ticks
  // went to the chain and aren't strays. Three times as far is in the other rhythm again.
  nearest = before.first_items(voters) + after.first_items(voters)
  others = nearest.filter(gap => not is_in_rhythm(gap, tag))
  ratio = if 2 * others.count(gap => is_in_rhythm(gap * 2, tag)) > others.size { 3 } else { 2 }

  pairs = count_pairs(before, ratio, tag) + count_pairs(after, ratio, tag)
  if pairs == 0 { return false }

  // Random noise would make a Poisson number of pairs. The chance that it makes this many or more
  // is at most expected^pairs / pairs!, which is close when the chance is small.
  expected = pairs_by_chance(before) + pairs_by_chance(after)
  var chance = 1.0
  for count in 1..=pairs { chance *= expected / F64(count) }

  chance <= max_chance_of_rhythm
}

// How far `at` is from the nearest ticks in its surroundings, nearest first. It goes through them
// from `first`, by `step`.
fn distances(at: Moment, ticks: [Moment], first: Int, step: Int) -> List<Duration> {
  var gaps = List<Duration>()
  for i in 0..neighbors {
    tick = ticks.get(first + step * i) else break
    gap = (tick - at).abs()
    if gap > surroundings { break }
    gaps.push(gap)
  }

  gaps
}

// Counts the gaps that are `ratio` times as long as another, which isn't in the tag's rhythm.
fn count_pairs(gaps: [Duration], ratio: Int, tag: Tag) -> Int {
  var pairs = 0, far = 0
  for gap in gaps {
    due = gap * ratio
    while far < gaps.size and gaps[far] < due - tick_slack { far += 1 }

    if far == gaps.size { break }
    if gaps[far] <= due + tick_slack and not is_in_rhythm(gap, tag) { pairs += 1 }
  }

  pairs
}

// How many such pairs random noise would make, if it was as dense as the ticks up to each one. A
// gap makes a pair if a nearer tick lands in a window at half of it, which is `tick_slack` wide.
fn pairs_by_chance(gaps: [Duration]) -> F64 {
  var expected = 0.0
  for nearer, gap in gaps {
    expected += F64(nearer + 1) * tick_slack.float_seconds() / gap.float_seconds()
  }

  expected
}

// A faint bird leaves strays of its own, but they're in its rhythm.
fn is_in_rhythm(gap: Duration, tag: Tag) -> Bool { off_beat(gap, tag) <= echo_slack }

// Whether a fence could have continued the chain by luck for as long as it runs. Each pulse is
// judged by its own surroundings, so a fence at one end doesn't discredit the rest.
fn could_be_ticks(chain: Chain, strays: [Stray], tag: Tag) -> Bool {
  var chance = 1.0
  for pulse in chain.pulses[1..] {
    chance *= share_continued(pulse.at, chain, strays, tag)
    if chance <= max_chance { return false }
  }

  true
}

// The share of the strays around one of the chain's pulses that are continued.
fn share_continued(at: Moment, chain: Chain, strays: [Stray], tag: Tag) -> F64 {
  (from, to) = (at - surroundings, at + surroundings)
  var others = 0, continued = 0
  for stray in strays[strays.partition_point(stray => stray.at < from)..] {
    if stray.at > to { break }
    if is_in_rhythm((stray.at - at).abs(), tag) { continue }
    others += 1
    if stray.is_continued { continued += 1 }
  }

  // A fence that ticks less often than the chain does can only explain that much of it.
  F64(continued) / F64(max(others, count_between(chain.pulses, from, to)))
}
