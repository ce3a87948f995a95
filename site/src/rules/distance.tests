test "metres are read as crews write them" {
  expect parse(each("12.4", "12,4", "012.40", "12.4m", " 12.4 m ", "12.395", "12.404")) == 1240
  expect parse("7") == 700
}

test "what's ambiguous or isn't a distance is refused" {
  expect parse(each("", "m", "-1", "1,250", "1.2.3", "12.", "12 ft", "1e3", "12mm")) is none
  expect parse(each("1000000.01", "9223372036854775807", "99999999999999999999")) is none
}

test "a distance reads back as it's written" (distance: Distance) {
  expect parse(metres(distance)) == distance
}

test "a rounded distance reads back as it's written" (distance: Distance) {
  rounded = distance - distance % 10
  expect parse(tenths(rounded)) == rounded
}

expect tenths(4000) == "40.0" and tenths(10) == "0.1"
expect signed_metres(-5) == "−0.05" and signed_metres(120) == "+1.20"
