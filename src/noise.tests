import random
import ./coverage { Span }
import ./helpers { at, crackle, mixed, pulse, span, tag, train }
import ./pulses { Signal }

fn believed(sources: [List<Pulse>]) -> List<Chain> {
  heard = mixed(sources)
  credible(chains.find(heard, tag(5s)), heard, tag(5s))
}

test "random noise makes chains, but none is credible" {
  noise = crackle(0s, 2h, each(1s, 300ms, 100ms))
  expect chains.find(mixed([noise]), tag(5s)).size > 10
  expect believed([noise]) == []
}

test "four pulses are enough on a quiet night, but not in a noisy one" {
  expect believed([train(5m, 5s, 4)]).size == 1
  expect believed([train(5m, 5s, 4), crackle(0s, 10m, 2s)]) == []
}

test "a bird that stays a few minutes is heard through the noise" {
  [chain] = believed([train(5m, 5s, 40), crackle(0s, 20m, 1s)]) else panic("one chain")
  expect chain.start() <= at(5m) and chain.end() >= at(5m + 195s)
}

test "an electric fence isn't a bird, though its ticks fit the tag" {
  expect believed([train(0s, each(1s, 2.5s, 2s), 600)]) == []
}

test "a fence that ticks for a while doesn't hide a bird" {
  bird = train(500ms, 5s, 2_000)
  expect believed([bird, train(1h, 1s, 300)]).map(chain => chain.pulses) == [bird]
}

test "a fence that ticks for long doesn't wipe out the hours before it" {
  bird = train(500ms, 5s, 2_000)

  // By the bird's 1,112th pulse, the fence has ticked half as many times.
  before = Chain { pulses: bird[..1_111], beats: 1_110 }
  expect believed([bird, train(5_000s, 1s, 5_000)]) == [before]
  expect believed([bird, train(5_000s, 1s, 1_000)])
    == [before, Chain { pulses: bird[1_111..], beats: 888 }]
}

test "a fence doesn't wipe out the hours after it" {
  bird = train(500ms, 5s, 2_000)
  heard = believed([bird, train(each(0s, 4_000s), 1s, 1_500)]).flat_map(chain => chain.pulses)
  expect heard.last_items(900) == bird[1_100..]
}

test "a bird isn't a fence for being heard on two antennas, 10 ms apart" {
  first = List.filled_by(200, i => pulse(5s * i, Signal(-85 + i % 2 * 10), antenna: 0))
  second = List.filled_by(200, i => pulse(5s * i + 10ms, -80, antenna: 90))
  expect believed([first, second]).sum(chain => chain.pulses.size) == 200
}

test "a fence isn't a bird for keeping one rhythm for under half an hour" {
  expect believed([train(0s, 5s, 2_000), train(29m + 2.5s, 5s, 1_640)]) == []
}

type Minutes = u8 where it <= 90
data Switching { off: Minutes, on: Minutes }
type Switchings = List<Switching> where it.size <= 4

test "whenever a fence is on, a bird is believed in each hour or more that it's off" (
  switchings: Switchings,
) {
  var fence = List<Pulse>(), quiet = List<Span>(), now = 0s
  for each in switchings {
    quiet.push(span(now, now + 2m * each.off))
    now += 2m * each.off
    fence.append(train(now, 2.5s, 1m * each.on / 2.5s))
    now += 1m * each.on
  }

  bird = train(500ms, 5s, now / 5s)
  found = believed([bird, fence])
  expect found.map(chain => chain.start()).is_sorted()

  heard = found.flat_map(chain => chain.pulses.map(pulse => pulse.at))
  expect Set.of(bird.map(pulse => pulse.at)).has_all(Set.of(heard))
  for spell in quiet.filter(spell => spell.length() > 1h) {
    expect heard.count(time => spell.has(time)) == spell.length() / 5s
  }
}

type Lag = u8 where it <= 20

test "however late and strong a bird's echoes are, its pulses are believed" (
  lags: [Lag; 3],
  seed: u64,
) {
  var rng = random.new(seed)
  antennas = lags.map(lag => {
    List.filled_by(300, i => pulse(5s * i + 1ms * lag, Signal(-90 + rng.below(20))))
  })

  // A few may be left out, since each lag's pulses can make short chains of their own.
  expect believed(antennas).sum(chain => chain.pulses.size) >= 240
}
