import ./helpers { at, crackle, faintly, mixed, pulse, tag, train }

// How many pulses each tag gets.
pub fn shares(pulses: [Pulse], tags: [Tag]) -> List<Int> {
  identify(pulses, tags).map(sightings => sightings.chains.sum(chain => chain.pulses.size))
}

// The credible chains of a 5 s tag, before its strays are looked at.
pub fn believed(sources: [List<Pulse>]) -> List<Chain> {
  heard = mixed(sources)
  credible(chains.find(heard, tag(5s)), heard, tag(5s))
}

test "two birds with one code are told apart by their spacing" {
  heard = mixed([train(0s, 5.3s, 40), train(1.05s, 9.7s, 30)])
  expect shares(heard, [tag(5.3s), tag(9.7s), tag(12.7s)]) == [40, 30, 0]
}

test "when two birds' pulses coincide, one gets the pulse and the other keeps its chain" {
  heard = mixed([train(0s, 5.3s, 40), train(4.5s, 9.7s, 30)])  // Both send at 53 s.
  expect shares(heard, [tag(5.3s), tag(9.7s)]) == [40, 29]
}

test "a tag doesn't take the pulses of one with half or twice its interval" {
  tags = [tag(5s), tag(10s)]
  expect shares(train(0s, 5s, 40), tags) == [40, 0]
  expect shares(train(0s, 10s, 40), tags) == [0, 40]
  expect shares(mixed([train(0s, 10s, 40), [pulse(15s)]]), tags) == [0, 40]
}

test "a bird's pauses don't lose it its pulses to a tag with twice its interval" {
  heard = train(0s, 5s, 100) + train(560s, 5s, 100) + train(1_120s, 5s, 100)
  expect shares(heard, [tag(5s), tag(10s)]) == [300, 0]
}

test "a faint bird makes no visits for a tag with twice its interval" {
  heard = faintly(train(0s, 5s, 4_000), percent: each(15, 30, 50))
  [ours, theirs] = shares(heard, [tag(5s), tag(10s)]) else panic("two tags")
  expect theirs == 0 and 2 * ours > heard.size
}

test "a storm doesn't decide whose the pulses before it were" {
  heard = mixed([train(0s, 10s, 30), crackle(5m + 1s * each(0..5), 20m, 25ms)])
  expect shares(heard, [tag(5s), tag(10s)])[0] == 0
}

test "a tag that's switched on before it's fitted doesn't give its stay to an older one" {
  heard = train(0s, 10s, 400)
  newer = Tag { ..tag(10s), fitted: at(1_000s) }

  // Only the older tag can have the pulses from before the fitting.
  expect shares(heard, [tag(5s), newer]) == [100, 300]
  expect shares(heard, [tag(10s), newer]) == [100, 0]
}

test "a few pulses that fit two tags go to neither, and are a doubt for both" {
  heard = train(0s, 10s, 5)
  for sightings in identify(heard, [tag(each(5s, 10s, 10.002s)), tag(10s)]) {
    expect sightings == Sightings { chains: [], doubts: heard.map(each => each.at) }
  }
}

test "a chain that may be noise is a doubt" {
  [sightings] =
    identify(mixed([train(1m, 5s, 4), train(100ms, 1.37s, 100)]), [tag(5s)]) else panic("one tag")
  expect sightings == Sightings { chains: [], doubts: [at(60s), at(65s), at(70s), at(75s)] }
}

test "a storm neither prolongs a bird's chain nor discredits it" {
  heard = mixed([train(0s, 5s, 721), crackle(1h, each(5m, 30m), 20ms)])
  [chain] = identify(heard, [tag(5s)])[0].chains else panic("one chain")
  expect chain.start() == at(0s) and at(59m) <= chain.end() <= at(1h)
}

test "pulses that went to another bird aren't a doubt" {
  expect identify(train(0s, 5s, 40), [tag(5s), tag(10s)]).all(sightings => sightings.doubts == [])
}

test "a tag that's used again goes to the bird that wore it at the time" {
  tags = [Tag { ..tag(5s), expires: at(1h) }, Tag { ..tag(5s), fitted: at(2h) }]
  expect shares(mixed([train(0s, 5s, 10), train(90m, 5s, 15), train(3h, 5s, 20)]), tags) == [10, 20]
}

type Seconds = u8 where 1 <= it <= 12

test "the order of the tags makes no difference" (
  sources: [(u8, Seconds, Seconds)],
  intervals: [Seconds; 3],
) {
  heard =
    mixed(sources.map(((start, interval, count)) => train(1s * start, 1s * interval, 2 * count)))
  tags = intervals.map(interval => tag(1s * interval))
  expect identify(heard, tags.reversed()) == identify(heard, tags).reversed()
}

// Ten beats or more in which a bird isn't heard, and then a run of its pulses. A run has 12 or
// more, since it takes that many to show that a slower tag isn't a faster one that's often missed.
data Burst { pause: u8, pulses: u8 }
type Bursts = List<Burst> where it.size <= 8
type Ratio = u8 where 2 <= it <= 12

fn heard_in(bursts: [Burst], interval: Duration) -> List<Pulse> {
  var heard = List<Pulse>(), beat = 0
  for burst in bursts {
    beat += 10 + Int(burst.pause)
    heard.append(train(interval * beat, interval, 12 + Int(burst.pulses)))
    beat += 12 + Int(burst.pulses)
  }

  heard
}

test "however a bird comes and goes, a tag that wasn't there gets none of its pulses" (
  bursts: Bursts,
  ratio: Ratio,
  is_slower: Bool,
) {
  (bird, absent) = if is_slower { (5s * ratio, 5s) } else { (5s, 5s * ratio) }
  heard = heard_in(bursts, bird)
  expect shares(heard, [tag(bird), tag(absent)]) == [heard.size, 0]
}

test "once a bird is fitted, none of its pulses go to an older tag" (
  before: u8,
  after: u8,
  ratio: Seconds,
) {
  interval = 5s * ratio
  heard = train(0s, interval, Int(before) + 4 + Int(after))
  newer = Tag { ..tag(interval), fitted: at(interval * before) }
  expect identify(heard, [tag(5s), newer])[0].chains.all(chain => chain.end() < newer.fitted)
}
