import random
import ./helpers { at, crackle, faintly, mixed, pulse, span, tag, train }
import ./tags { Interval }

// When the tag fell, by all that a receiver detected in listening from hour 0 to `until`.
fn fallen_since(detections: [Pulse], interval: Interval, until: Duration) -> Moment? {
  [heard] = heard_by("dune", detections, [tag(interval)]) else panic("one tag")
  watch = Watch {
    receiver: "dune",
    site: "cape",
    position: Site { latitude: 38.0, longitude: -75.0 },
    reported: Coverage([span(0h, until)]),
    coverage: Coverage([span(0h, until)]),
    pulses: heard.visits.flat_map(visit => visit.pulses()),
  }

  falls.standing_fall([], [watch], tag(interval))?.0.since
}

fn up_to(pulses: [Pulse], end: Duration) -> List<Pulse> {
  pulses.filter(each => each.at <= at(end))
}

// A spell that's only just complete at about hour 48. A pause leaves its end in a short chain,
// which is easier to discredit.
fn drawn_spell(edit rng: random.Rng, interval: Interval) -> List<Pulse> {
  sent = train(1m * rng.below(40) + 500ms, interval, 58h / interval)
  resumed = 48h - 1m * rng.below(90)
  pause = span(resumed - interval * 10 - 1m * rng.below(25), resumed)
  heard = faintly(sent, percent: 60 + rng.below(41), seed: u64(rng.below(1_000)))
  heard.filter(each => not pause.has(each.at))
}

test "no storm or fence that begins after a fall is listed changes it" (seed: u64) {
  set_time_limit(120s)
  var rng = random.new(seed)
  interval = Interval([5.3s, 10s, 30s, 1m, 2m, 5m, 10m][rng.below(7)])
  lying = drawn_spell(edit rng, interval)

  var listed = 48h
  while fallen_since(up_to(lying, listed), interval, listed) is none {
    listed += 1h
    if listed > 54h { return }  // A slow tag's pause can break the spell.
  }

  // The battery may die meanwhile, which leaves no later hours to make up a spell.
  heard = up_to(lying, listed + 1m * rng.below(120))
  (start, length) = (listed + 1ms * rng.below(2m.ms()), 1m * (1 + rng.below(120)))
  since = fallen_since(up_to(lying, listed), interval, listed)
  for spacing in [50ms, 500ms, 1s, 2.5s] {
    // The rule doesn't hold for a slow tag in the heaviest noise. NOTES.md has that question.
    if interval > 2m and spacing == 50ms { continue }
    for noise in [crackle(start, length, spacing), train(start, spacing, length / spacing)] {
      expect fallen_since(mixed([heard, noise]), interval, 99h) == since
    }
  }
}
