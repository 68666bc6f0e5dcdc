// Shorthand for the tests.
import random
import ./chains { Chain }
import ./coverage { Coverage, Listening, Span }
import ./pulses { Bearing, merge_echoes, Pulse, Reception, Signal }
import ./tags { Interval, Tag }
import ./visits { Visit }

// A time that's this long after midnight on 1 September 2020.
pub fn at(offset: Duration) -> Moment { Moment.from_seconds(1_598_918_400) + offset }

pub fn span(from: Duration, to: Duration) -> Span { Span { from: at(from), to: at(to) } }

// A receiver reported these spans, and none of them is ignored.
pub fn listening_in(spans: [Span]) -> Listening {
  Listening { reported: Coverage(spans), counted: Coverage(spans) }
}

// A tag that's on its bird for 90 days from `at(0s)`.
pub fn tag(interval: Interval) -> Tag {
  Tag { species: "SWTH", code: 42, interval, fitted: at(0s), expires: at(24h * 90) }
}

pub fn pulse(offset: Duration, signal: Signal = -80, antenna: Bearing? = none) -> Pulse {
  Pulse { at: at(offset), reception: Reception { signal, antenna } }
}

// Evenly spaced pulses, with none missed.
pub fn train(start: Duration, interval: Duration, count: Size) -> List<Pulse> {
  List.filled_by(count, i => pulse(start + interval * i))
}

// A pulse in each `interval`, from `from` up to but not including `to`. Its signals go round
// `signals`.
pub fn sending(
  from: Duration,
  to: Duration,
  signals: [Signal],
  interval: Duration = 10s,
  antenna: Bearing? = 90,
) -> List<Pulse> {
  List.filled_by((to - from).micros().ceil_div(interval.micros()), i => {
    pulse(from + interval * i, signals[i % signals.size], antenna)
  })
}

pub fn moving_bird(from: Duration, to: Duration, interval: Duration = 10s) -> List<Pulse> {
  sending(from, to, [-65, -75, -85, -95], interval)
}

pub fn still_tag(from: Duration, to: Duration, interval: Duration = 10s) -> List<Pulse> {
  sending(from, to, [-80], interval)
}

// An electric fence ticks each second, so it fits a tag in several rhythms.
pub fn fence(from: Duration, to: Duration, signals: [Signal] = [-90]) -> List<Pulse> {
  sending(from, to, signals, interval: 1s)
}

// A pump ticks once a minute, so it passes for a 10 s tag.
pub fn pump(from: Duration, to: Duration) -> List<Pulse> { sending(from, to, [-90], interval: 1m) }

// The signal of a moving bird's pulse number `i`. Any three in a row have a median of -80.
pub fn swinging(i: Int) -> Signal { Signal(-95 + i % 3 * 15) }

// Pulses at random times, on average one in each `spacing`.
pub fn crackle(start: Duration, length: Duration, spacing: Duration) -> List<Pulse> {
  var rng = random.new(1)
  List.filled_by(length / spacing, _ => pulse(start + 1ms * rng.below(length.ms())))
}

// Keeps each pulse with a chance of `percent` in 100.
pub fn faintly(sent: [Pulse], percent: Int, seed: u64 = 1) -> List<Pulse> {
  var rng = random.new(seed)
  sent.filter(_ => rng.below(100) < percent)
}

// A level plus normal scatter, rounded.
pub fn scattered(edit rng: random.Rng, level: Int, deviation: F64) -> Signal {
  Signal((F64(level) + deviation * rng.normal()).round().to_int() else panic("a number"))
}

// What a receiver makes of several sources at once.
pub fn mixed(sources: [List<Pulse>]) -> List<Pulse> {
  merge_echoes(sources.flat_map(source => source).sorted_by(each => each.at))
}

// A visit with a pulse every minute.
pub fn visit(from: Duration, to: Duration) -> Visit {
  beats = (to - from) / 1m
  chain = Chain { pulses: train(from, 1m, beats + 1), beats }
  Visit { receiver: "dune", span: span(from, to), chains: [chain] }
}
