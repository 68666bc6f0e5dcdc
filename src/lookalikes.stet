// Tells whether a chain could just as well be another tag's. A tag that sends every 10 s looks like
// one that sends every 5 s and is missed every other time, and half of the 5 s tag's pulses look
// like the 10 s tag's. The lengths of their chains can't settle that, since the slower tag's chain
// runs on through pauses that break the faster one's. So this looks at which beats were heard.
import ./chains { beats_heard, Chain, min_pulses, nearest_beats, off_beat, tolerance }
import ./pulses { Pulse }
import ./tags { Tag }

// What the beats say of who sent a tag's chain.
pub type Sender = not_rival | either | rival

// It takes 12 pulses to show that a tag isn't one with half its interval.
const points_needed = 11

// For a gap that the rival couldn't have left. One stray pulse makes two, which isn't enough.
const points_for_misfit = 5

// For a pulse on a beat of the rival's that the chain skips. It may be noise, so one isn't final.
const points_against = 4

// Judges the part of `tag`'s chain from while `rival` was on its own bird. `pulses` is all that was
// heard with their code, in order of time.
pub fn sender(chain: Chain, tag: Tag, rival: Tag, pulses: [Pulse]) -> Sender {
  from = chain.pulses.partition_point(pulse => pulse.at < rival.fitted)
  to = chain.pulses.partition_point(pulse => pulse.at <= rival.expires)
  if to - from < min_pulses { return :not_rival }

  var points = 0
  for i in from + 1..to {
    points += points_for(chain.pulses[i - 1].at, chain.pulses[i].at, tag, rival, pulses)
  }

  if points >= points_needed { :not_rival } else if points >= 0 { :either } else { :rival }
}

// How much one of a chain's gaps shows that it's `tag`'s and not `rival`'s.
fn points_for(from: Moment, to: Moment, tag: Tag, rival: Tag, pulses: [Pulse]) -> Int {
  rival_beats = nearest_beats(to - from, rival)
  if rival_beats == 0 or off_beat(to - from, rival) > 0s { return points_for_misfit }

  // A faster rival would be heard this many more times for each pulse on the tag's beats. For a
  // slower one it's -1, since the gap is then a coincidence that the rival would explain.
  expected = rival_beats / nearest_beats(to - from, tag) - 1
  expected - points_against * beats_heard(from, to, rival, pulses, slack: tolerance(1))
}
