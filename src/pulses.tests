import ./helpers { at, pulse }

test "one pulse on three antennas counts once, at its strongest" {
  strongest = pulse(2ms, signal: -60, antenna: 120)
  heard = [pulse(0ms, antenna: 0), strongest, pulse(20ms, antenna: 240), pulse(21ms)]
  expect merge_echoes(heard) == [strongest, pulse(21ms)]
}

test "a steady crackle doesn't merge into one endless pulse" {
  crackle = List.filled_by(6, i => pulse(15ms * i))
  expect merge_echoes(crackle).map(each => each.at) == [at(0ms), at(30ms), at(60ms)]
}
