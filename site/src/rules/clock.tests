fn mirrored_text(text: Str) -> Text? { parse(text).map(position => position.mirrored().text()) }

test "three o'clock becomes nine, and the crown and invert stay put" {
  expect mirrored_text("3") == "9"
  expect mirrored_text("11") == "1"
  expect mirrored_text("12") == "12"
  expect mirrored_text("6") == "6"
}

test "a mirrored arc still runs clockwise, over the same part of the wall" {
  expect mirrored_text("1-4") == "8 to 11"
  expect mirrored_text("11-3") == "9 to 1"
  expect mirrored_text("5-7") == "5 to 7"
  expect mirrored_text("12-12") == "all round"
}

test "an arc is read however it's written" {
  expect parse(each("10-2", "10 to 2", "1002", "10–02", "10-2 O’clock")) == some(:arc(10, 2))
}

test "other text isn't a clock position" {
  expect parse(each("", "0", "13", "150", "1500", "3-", "-3", "3-15", "top", "aéb", "3.5")) is none
}
