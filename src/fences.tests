// tracks.tests draws fences on a bird's own beats, and scenes/fences.tests runs the whole server.
import random
import ./coverage { Span }
import ./helpers { at, faintly, mixed, pulse, span, tag, train }
import ./identify { believed, shares }
import ./pulses { Signal }

// ## Chains that are crowded by other rhythms

test "an electric fence isn't a bird, though its ticks fit the tag" {
  expect believed([train(0s, each(1s, 2.5s, 2s), 600)]) == []
}

test "a fence that ticks for a while doesn't hide a bird" {
  bird = train(500ms, 5s, 2_000)
  expect believed([bird, train(1h, 1s, 300)]).map(chain => chain.pulses) == [bird]
}

test "a fence that ticks for long doesn't wipe out the hours before it" {
  bird = train(500ms, 5s, 2_000)

  // By the bird's 1,112th pulse, the fence has ticked half as many times.
  before = Chain { pulses: bird[..1_111], beats: 1_110 }
  expect believed([bird, train(5_000s, 1s, 5_000)]) == [before]
  expect believed([bird, train(5_000s, 1s, 1_000)])
    == [before, Chain { pulses: bird[1_111..], beats: 888 }]
}

test "a fence doesn't wipe out the hours after it" {
  bird = train(500ms, 5s, 2_000)
  heard = believed([bird, train(each(0s, 4_000s), 1s, 1_500)]).flat_map(chain => chain.pulses)
  expect heard.last_items(900) == bird[1_100..]
}

test "a bird isn't a fence for being heard on two antennas, 10 ms apart" {
  first = List.filled_by(200, i => pulse(5s * i, Signal(-85 + i % 2 * 10), antenna: 0))
  second = List.filled_by(200, i => pulse(5s * i + 10ms, -80, antenna: 90))
  expect believed([first, second]).sum(chain => chain.pulses.size) == 200
}

test "a fence isn't a bird for keeping one rhythm for under half an hour" {
  expect believed([train(0s, 5s, 2_000), train(29m + 2.5s, 5s, 1_640)]) == []
}

type Minutes = u8 where it <= 90
data Switching { off: Minutes, on: Minutes }
type Switchings = List<Switching> where it.size <= 4

test "whenever a fence is on, a bird is believed in each hour or more that it's off" (
  switchings: Switchings,
) {
  var fence = List<Pulse>(), quiet = List<Span>(), now = 0s
  for each in switchings {
    quiet.push(span(now, now + 2m * each.off))
    now += 2m * each.off
    fence.append(train(now, 2.5s, 1m * each.on / 2.5s))
    now += 1m * each.on
  }

  bird = train(500ms, 5s, now / 5s)
  found = believed([bird, fence])
  expect found.map(chain => chain.start()).is_sorted()

  heard = found.flat_map(chain => chain.pulses.map(pulse => pulse.at))
  expect Set.of(bird.map(pulse => pulse.at)).has_all(Set.of(heard))
  for spell in quiet.filter(spell => spell.length() > 1h) {
    expect heard.count(time => spell.has(time)) == spell.length() / 5s
  }
}

type Lag = u8 where it <= 20

test "however late and strong a bird's echoes are, its pulses are believed" (
  lags: [Lag; 3],
  seed: u64,
) {
  var rng = random.new(seed)
  antennas = lags.map(lag => {
    List.filled_by(300, i => pulse(5s * i + 1ms * lag, Signal(-90 + rng.below(20))))
  })

  // A few may be left out, since each lag's pulses can make short chains of their own.
  expect believed(antennas).sum(chain => chain.pulses.size) >= 240
}

// ## What the strays show

test "a bird keeps its pulses under a fence that ticks between them" {
  bird = train(each(50ms, 300ms, 500ms), each(5s, 10s), 2_000)
  expect shares(mixed([bird, train(1h, 1s, 600)]), [tag(bird[1].at - bird[0].at)]) == [2_000]
}

test "an electric fence that's only heard now and then isn't a bird" {
  (interval, percent) = each((9.7s, 50), (5s, 10))
  expect shares(faintly(train(0s, 1s, 20_000), percent), [tag(interval)]) == [0]
}

type Tenths = u8 where 30 <= it <= 200
type Period = u8 where 8 <= it <= 15
type Percent = u8 where 10 <= it <= 100

test "whatever a fence's period, it isn't a bird if a tenth or more of its ticks are heard" (
  period: Period,
  interval: Tenths,
  percent: Percent,
  seed: u64,
) {
  heard = faintly(train(0s, 100ms * period, 5_000), percent, seed)
  expect shares(heard, [tag(100ms * interval)]) == [0]
}
