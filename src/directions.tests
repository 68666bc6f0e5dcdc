import random
import ./arrivals { Arrival }
import ./chains { Chain }
import ./helpers { at, pulse, scattered }
import ./coverage { Span }
import ./pulses { Signal }
import ./sites { Route }
import ./visits { Visit }

// A bird that's heard at -60 dBm to the east, and then on these antennas at `signal`.
fn departure(antennas: [Bearing?], signal: Signal = -90) -> Stopover {
  var pulses: List<Pulse> = [pulse(0s, signal: -60, antenna: 90)]
  for i, antenna in antennas { pulses.push(pulse(5s * (i + 1), signal, antenna)) }

  heard_by_dune(pulses)
}

fn heard_by_dune(pulses: [Pulse]) -> Stopover {
  chain = Chain { pulses, beats: pulses.size - 1 }
  span = Span { from: chain.start(), to: chain.end() }
  visit = Visit { receiver: "dune", span, chains: [chain] }
  Stopover {
    site: "cape",
    span,
    visits: [visit],
    offline: 0s,
    ending: :left,
    flight: none,
    fall: none,
  }
}

test "a bird goes the way that the antennas point as it fades" {
  expect of(departure([0, 180, 180, 180, 180], signal: -66)) == :by_antennas(180)
  expect of(departure([330, 30, 330, 30])) == :by_antennas(0)
  expect of(departure([180, 270, 180, 270])) == :by_antennas(225)
}

test "there's no guess if the signal didn't fade, or the antennas disagree or hear all round" {
  expect of(departure([180, 180, 180, 180], signal: -65)) is none
  expect of(departure([0, 180, 180, 180])) is none
  expect of(departure([180, 180, 180, none])) is none
}

test "there's no guess from the antennas unless the departure was watched" {
  expect of(Stopover { ..departure([0, 0, 0, 0]), ending: each(:open, :gone(at(9h))) }) is none
}

test "the next site is better evidence than the antennas, for a day" {
  route = Route { km: 120.0, bearing: 200 }
  faded = departure([0, 0, 0, 0])
  expect of(Stopover { ..faded, flight: Arrival { site: "bay", at: at(24h), route } })
    == :to_site(200, "bay")
  expect of(Stopover { ..faded, flight: Arrival { site: "bay", at: at(25h), route } })
    == :by_antennas(0)
}

expect [0, 22, 23, 180, 337, 338].map(bearing => Text(compass_point(Bearing(bearing))))
  == ["N", "N", "NE", "S", "NW", "N"]

// A bird that's heard every 10 s on an antenna that points east, at `levels` with some scatter.
fn scattering(edit rng: random.Rng, levels: [Int], deviation: F64) -> Stopover {
  heard_by_dune(List.filled_by(levels.size, i => {
    pulse(10s * i, scattered(edit rng, levels[i], deviation), antenna: 90)
  }))
}

type Deviation = u8 where it <= 6
type Count = u8 where it >= 4

test "however long a signal scatters without fading, under a tenth of birds get a heading" (
  deviation: Deviation,
  pulses: Count,
  seed: u64,
) {
  var rng = random.new(seed)
  birds = List.filled_by(500, _ => scattering(edit rng, List.filled(pulses, -80), F64(deviation)))
  expect birds.count(bird => of(bird) is not none) < 50
}

test "whatever came before a fade of 30 dB, nine tenths of birds get its heading" (
  deviation: Deviation,
  pulses_before: u8,
  weaker_by: u8,
  seed: u64,
) {
  var rng = random.new(seed)
  levels = List.filled(pulses_before, -65 - Int(weaker_by % 30)) + List.filled_by(30, i => -66 - i)
  birds = List.filled_by(3_000, _ => scattering(edit rng, levels, F64(deviation)))
  expect birds.count(bird => of(bird) == :by_antennas(90)) >= 2_700
}

// The stopover, with a later visit in which another receiver heard the same pulses on `antenna`.
fn also_heard(stopover: Stopover, lag: Duration, louder_by: Int, antenna: Bearing) -> Stopover {
  other = heard_by_dune(stopover.visits[0].pulses().map(each => {
    pulse(each.at - at(0s) + lag, Signal(each.reception.signal + louder_by), antenna)
  }))

  visits = stopover.visits + [Visit { ..other.visits[0], receiver: "post" }]
  Stopover { ..stopover, span: Span { ..stopover.span, to: other.span.to }, visits }
}

test "a stronger receiver only decides if it heard the bird within half a second of the end" {
  south = departure([180, 180, 180, 180])
  expect of(also_heard(south, 500ms, louder_by: -1, antenna: 0)) == :by_antennas(180)
  expect of(also_heard(south, 501ms, louder_by: -1, antenna: 0)) == :by_antennas(0)
}

test "receivers that tie only give a heading if their bearings are the same" {
  south = departure([180, 180, 180, 180])
  expect of(also_heard(south, 1ms, louder_by: 0, antenna: 180)) == :by_antennas(180)
  expect of(also_heard(south, 1ms, louder_by: 0, antenna: 181)) is none
}
