import ./helpers { at, mixed, pulse, tag, train }

// The size of each chain that a tag with a 5 s interval gets from pulses at these times.
fn sizes(times: [Duration]) -> List<Int> {
  find(times.map(time => pulse(time)), tag(5s)).map(chain => chain.pulses.size)
}

test "a chain takes four pulses" {
  expect sizes([]) == [] and sizes([0s]) == [] and sizes([0s, 5s, 10s]) == []
  expect sizes([0s, 5s, 10s, 15s]) == [4]
}

test "nine pulses in a row can be missed, but not ten" {
  expect sizes([0s, 5s, 55s, 60s]) == [4]
  expect sizes([0s, 5s, 60s, 65s]) == []
}

test "the spacing can be off by 5 ms, and 1 ms more for each missed pulse" {
  expect sizes([0s, 5.005s, 10s, 60.014s]) == [4]
  expect sizes([0s, 5s, 10s, each(15.006s, 14.994s, 60.015s, 59.985s)]) == []
}

test "a chain steps over noise, and two chains can interleave" {
  heard = mixed([train(0s, 5s, 6), train(2s, 5s, 4), [pulse(1s), pulse(13s)]])
  expect find(heard, tag(5s))
    == [Chain { pulses: train(0s, 5s, 6), beats: 5 }, Chain { pulses: train(2s, 5s, 4), beats: 3 }]
}

test "pulses from before the tag was fitted, or after it expired, don't count" {
  expect sizes([-5s, 0s, 5s, 10s]) == []
  [chain] = find(train(-20s, 5s, 20), Tag { ..tag(5s), expires: at(30s) }) else panic("one chain")
  expect chain.start() == at(0s) and chain.end() == at(30s)
}

type Step = u8 where it < 10

test "every pulse of a tag is chained, whichever were missed" (missed: [Step]) {
  var times: List<Duration> = [0s]
  for count in missed { times.push(times[times.size - 1] + 5.001s * (count + 1)) }

  expect sizes(times) == if times.size >= 4 { [times.size] } else { [] }
}

test "searching outward counts the same pulses as looking at each" (size: u8, limit: u8) {
  expect count_before(train(0s, 1s, size), at(1s * limit)) == min(size, limit)
}
