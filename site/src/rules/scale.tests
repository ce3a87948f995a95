fn scale_of(pairs: [(Distance, Distance)]) -> Scale? {
  Scale.through(pairs.map(((cable, offset)) => Fix { cable, offset }))
}

test "each leg between two fixes has its own stretch" {
  scale = scale_of([(0, 0), (1000, 1100), (3000, 3000)]) else panic("these are in order")
  expect scale.offset_at(500) == 550
  expect scale.offset_at(1000) == 1100
  expect scale.offset_at(2000) == 2050
  expect scale.offset_at(7) == 8
}

test "readings beyond the fixes are shifted, and not stretched" {
  scale = scale_of([(200, 0), (1200, 1100)]) else panic("these are in order")
  expect scale.offset_at(50) == -150
  expect scale.offset_at(2200) == 2100
}

test "fixes that cross or tie make no scale" {
  expect scale_of([(0, 0), (1000, 2000), (1500, 1900)]) is none
  expect scale_of([(0, 0), (1000, 0)]) is none
  expect scale_of([(1000, 900), (1000, 950)]) is none
  expect scale_of([]) is none
}

test "with no fixes of its own, a reading stays as it is" (cable: Distance) {
  expect Scale.unstretched().offset_at(cable) == cable
}
