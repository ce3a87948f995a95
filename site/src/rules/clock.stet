// Positions round the tunnel's wall, which crews give as hours on a clock face. Twelve is the crown
// and six is the invert, and the rest depend on which way the camera faces.

pub type Hour = Int where 1 <= it <= 12

// The wall going clockwise from one hour to another, or all of it. One hour is an arc to itself.
pub type ClockPosition = arc(from: Hour, to: Hour) | all_round

// The same spot on the wall, seen from the other end of the tunnel.
pub fn mirror(hour: Hour) -> Hour {
  claim (hour + result) % 12 == 0

  if hour == 12 { 12 } else { 12 - hour }
}

claim mirror(3) == 9 and mirror(9) == 3 and mirror(12) == 12 and mirror(6) == 6

// A mirror turns clockwise into anticlockwise, so an arc's ends change places too.
pub fn ClockPosition.mirrored(self) -> ClockPosition {
  claim every hour: Hour { result.covers(mirror(hour)) == @covers(hour) }

  match self {
    :arc(from, to) => :arc(mirror(to), mirror(from))
    :all_round => :all_round
  }
}

pub proof fn mirroring_twice_restores(position: ClockPosition) {
  claim position.mirrored().mirrored() == position
}

pub fn ClockPosition.covers(self, hour: Hour) -> Bool {
  match self {
    :arc(from, to) if from <= to => from <= hour <= to
    :arc(from, to) => hour >= from or hour <= to
    :all_round => true
  }
}

pub fn ClockPosition.text(self) -> Text {
  match self {
    :arc(from, to) if from == to => "{from}"
    :arc(from, to) => "{from} to {to}"
    :all_round => "all round"
  }
}

// Reads "3", "03", "3 o'clock", "10-2", "10 to 2" or "1002". By custom, "12-12" is the whole wall.
pub fn parse(text: Str) -> ClockPosition? {
  plain = text.lower_ascii().replace("’", "'").replace("o'clock", "")
  hours = plain.replace("to", "-").replace("–", "-")
  match hours.trim().cut('-') {
    (from, some(to)) => parse_arc(from, to)
    (both, none) if both.size == 4 and both.bytes.all(byte => byte.is_digit()) =>
      parse_arc(both[..2], both[2..])
    (only, none) => parse_hour(only).map(hour => ClockPosition.arc(hour, hour))
  }
}

fn parse_arc(first: Str, second: Str) -> ClockPosition? {
  (from, to) = (try parse_hour(first), try parse_hour(second))
  if from == to { :all_round } else { :arc(from, to) }
}

fn parse_hour(text: Str) -> Hour? { Hour.of(try text.trim().parse_digits(10)) }
