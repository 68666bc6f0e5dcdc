import ./helpers { at, crackle, mixed, tag, train }
import ./identify { believed }

test "random noise makes chains, but none is credible" {
  noise = crackle(0s, 2h, each(1s, 300ms, 100ms))
  expect chains.find(mixed([noise]), tag(5s)).size > 10
  expect believed([noise]) == []
}

test "four pulses are enough on a quiet night, but not in a noisy one" {
  expect believed([train(5m, 5s, 4)]).size == 1
  expect believed([train(5m, 5s, 4), crackle(0s, 10m, 2s)]) == []
}

test "a bird that stays a few minutes is heard through the noise" {
  [chain] = believed([train(5m, 5s, 40), crackle(0s, 20m, 1s)]) else panic("one chain")
  expect chain.start() <= at(5m) and chain.end() >= at(5m + 195s)
}
