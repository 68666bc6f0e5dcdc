// Tells a tag's chain from a lucky run of a machine's ticks. An electric fence that's only heard
// now and then continues a chain far more often than random noise does, and seldom makes two long
// ones at once. But the ticks that were left out of the chain show how often it does.
import ./chains { Chain, is_continued, off_beat }
import ./noise { echo_slack, max_chance }
import ./pulses { Pulse }
import ./tags { Tag }

// On each side of a pulse. A faint fence takes this long to be heard often enough to judge.
const surroundings = 10m

// A pulse that went to no bird, and whether another such pulse follows it as the tag's would.
data Stray { at: Moment, is_continued: Bool }

// Keeps the chains that no machine nearby could have made. `unexplained` are the pulses that went
// to no bird, in order of time.
pub fn rule_out(found: [Chain], unexplained: [Pulse], tag: Tag) -> List<Chain> {
  claim every chain in result { found.has(chain) }
  claim if unexplained.is_empty() { result == found }

  if found.is_empty() or unexplained.is_empty() { return copy found }
  continued = is_continued(unexplained, tag)
  strays = List.filled_by(unexplained.size, i => {
    Stray { at: unexplained[i].at, is_continued: continued[i] }
  })

  found.filter(chain => not could_be_ticks(chain, strays, tag))
}

// Each link is judged by its own surroundings, so a fence at one end doesn't discredit the rest.
fn could_be_ticks(chain: Chain, strays: [Stray], tag: Tag) -> Bool {
  var chance = 1.0
  for pulse in chain.pulses[1..] {
    chance *= chance_of_link(pulse.at, chain, strays, tag)
    if chance <= max_chance { return false }
  }

  true
}

// The share of the strays around one of the chain's pulses that are continued.
fn chance_of_link(at: Moment, chain: Chain, strays: [Stray], tag: Tag) -> F64 {
  (from, to) = (at - surroundings, at + surroundings)
  var others = 0, continued = 0
  for stray in strays[strays.partition_point(stray => stray.at < from)..] {
    if stray.at > to { break }

    // A faint bird leaves strays of its own, but they're in its rhythm.
    if off_beat((stray.at - at).abs(), tag) <= echo_slack { continue }
    others += 1
    if stray.is_continued { continued += 1 }
  }

  // A machine that ticks less often than the chain does can only explain that much of it.
  F64(continued) / F64(max(others, noise.count_between(chain.pulses, from, to)))
}
