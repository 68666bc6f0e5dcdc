// Drawn storms and fences, from a receiver's detections through to visits and falls.
import random
import ./helpers { at, crackle, faintly, listening_in, mixed, pulse, span, tag, train }
import ./pulses { Bearing, Signal }
import ./tags { Interval }

// When the tag fell, by all that a receiver detected in listening from hour 0 to `until`.
fn fallen_since(detections: [Pulse], interval: Interval, until: Duration) -> Moment? {
  [heard] = heard_by("dune", detections, [tag(interval)]) else panic("one tag")
  watch = Watch {
    receiver: "dune",
    site: "cape",
    position: Site { latitude: 38.0, longitude: -75.0 },
    listening: listening_in([span(0h, until)]),
    pulses: heard.visits.flat_map(visit => visit.pulses()),
  }

  falls.standing_fall([], [watch], tag(interval))?.0.since
}

fn up_to(pulses: [Pulse], end: Duration) -> List<Pulse> {
  pulses.filter(each => each.at <= at(end))
}

// A spell that's only just complete at about hour 48. A pause leaves its end in a short chain,
// which is easier to discredit.
fn drawn_spell(edit rng: random.Rng, interval: Interval) -> List<Pulse> {
  sent = train(1m * rng.below(40) + 500ms, interval, 58h / interval)
  resumed = 48h - 1m * rng.below(90)
  pause = span(resumed - interval * 10 - 1m * rng.below(25), resumed)
  heard = faintly(sent, percent: 60 + rng.below(41), seed: u64(rng.below(1_000)))
  heard.filter(each => not pause.has(each.at))
}

test "no storm or fence that begins after a fall is listed changes it" (seed: u64) {
  set_time_limit(120s)
  var rng = random.new(seed)
  interval = Interval([5.3s, 10s, 30s, 1m, 2m, 5m, 10m][rng.below(7)])
  lying = drawn_spell(edit rng, interval)

  var listed = 48h
  while fallen_since(up_to(lying, listed), interval, listed) is none {
    listed += 1h
    if listed > 54h { return }  // A slow tag's pause can break the spell.
  }

  // The battery may die meanwhile, which leaves no later hours to make up a spell.
  heard = up_to(lying, listed + 1m * rng.below(120))
  (start, length) = (listed + 1ms * rng.below(2m.ms()), 1m * (1 + rng.below(120)))
  since = fallen_since(up_to(lying, listed), interval, listed)
  for spacing in [50ms, 500ms, 1s, 2.5s] {
    // Such noise can undo a slow tag's fall. See "What can change a listed fall" in README.md.
    if interval > 2m and spacing == 50ms { continue }
    for noise in [crackle(start, length, spacing), train(start, spacing, length / spacing)] {
      expect fallen_since(mixed([heard, noise]), interval, 99h) == since
    }
  }
}

// Pulses at a steady pace, each up to `jitter` early or late, of which 70% or more are heard.
fn drawn_train(
  edit rng: random.Rng,
  from: Duration,
  to: Duration,
  period: Duration,
  jitter: Duration,
  antenna: Bearing,
) -> List<Pulse> {
  sent = List.filled_by((to - from) / period + 1, i => {
    error = 1us * rng.below(2 * jitter.micros() + 1) - jitter
    pulse(from + period * i + error, Signal(-95 + rng.below(30)), antenna)
  })

  faintly(sent, percent: 70 + rng.below(31), seed: u64(rng.below(1_000)))
}

const fence_antenna: Bearing = 180

// A fence that ticks at least twice in an interval. Its first tick is at or close to `beat`.
fn drawn_fence(edit rng: random.Rng, beat: Duration, length: Duration) -> List<Pulse> {
  period = [800ms, 970ms, 1s, 1s, 1.0003s, 1.1s, 1.25s, 2s, 2.5s][rng.below(9)]
  on = beat + [0ms, 0ms, 3ms, -8ms, 15ms][rng.below(5)]
  drawn_train(edit rng, on, on + length, period, 1ms * rng.below(3), fence_antenna)
}

test "whenever a fence is on, a bird's visits have none of its ticks, and lose no other time" (
  seed: u64,
) {
  set_time_limit(120s)
  var rng = random.new(seed)
  interval = Interval([5s, 9.7s, 10s, 30s, 1m][rng.below(5)])
  (arrival, departure) = (5h, 5h + interval * 4_000)
  bird = drawn_train(edit rng, arrival, departure, interval, 1ms * rng.below(3), antenna: 0)

  // It's on as the bird arrives, in the middle of its stay, or as it leaves.
  beats = (10m + 1m * rng.below(80)) / interval
  first = [-rng.below(beats), 2_000, 4_000 - rng.below(beats)][rng.below(3)]
  on = arrival + interval * first
  fence = drawn_fence(edit rng, on, interval * beats)

  // Another tag with the code may compete for the fence's ticks.
  tags = [tag(interval), tag(7s)][..1 + rng.below(2)]
  heard = heard_by("dune", mixed([bird, fence]), tags)[0].visits.flat_map(visit => visit.pulses())
  expect heard.count(each => each.reception.antenna == fence_antenna) == 0

  near_fence = span(on - 10m, on + interval * beats + 10m)
  expect heard.count(each => not near_fence.has(each.at))
    == bird.count(each => not near_fence.has(each.at))
}

test "however long a fence ticks on a fallen tag's beats, the fall stands" (seed: u64) {
  set_time_limit(120s)
  var rng = random.new(seed)
  interval = Interval([5s, 9.7s, 10s, 30s][rng.below(4)])
  lying = List.filled_by(120h / interval, i => pulse(interval * i, -100, fence_antenna))
  fence = drawn_fence(edit rng, interval * (60h / interval), 3h + 1m * rng.below(60))
  expect fallen_since(mixed([lying, fence]), interval, 200h) == at(0s)
}
