// Distances are whole centimetres, so that adding and reversing them is exact.

// This is 1,000 km, which is far longer than any tunnel, and keeps products from overflowing.
pub const max_distance = 100_000_000

pub type Distance = Int where 0 <= it <= max_distance

// A length of tunnel or of cable. It's a single point if its ends are the same.
pub data Span { from: Distance, to: Distance } where from <= to

pub fn Span.between(a: Distance, b: Distance) -> Span { Span { from: min(a, b), to: max(a, b) } }

pub fn Span.point(at: Distance) -> Span { Span { from: at, to: at } }

pub fn Span.length(self) -> Distance { @to - @from }

// Whether it includes the centimetre that begins at `at`. A point includes none.
pub fn Span.has(self, at: Int) -> Bool { @from <= at < @to }

// Whether a point is in it, or at one of its ends.
pub spec fn Span.reaches(self, point: Int) -> Bool { @from <= point <= @to }

pub fn Span.text(self) -> Text {
  if @from == @to { "{metres(@from)} m" } else { "{metres(@from)} to {metres(@to)} m" }
}

pub fn metres(distance: Int) -> Text {
  require distance >= 0

  "{distance / 100}.{(distance % 100).zero_pad(2)}"
}

// Writes a distance that has already been rounded to a tenth of a metre.
pub fn tenths(distance: Int) -> Text {
  require distance >= 0 and distance % 10 == 0

  "{distance / 100}.{distance % 100 / 10}"
}

pub fn signed_metres(change: Int) -> Text {
  if change < 0 { "−{metres(-change)}" } else { "+{metres(change)}" }
}

// Reads metres, such as "12", "12.4", "12,40" or "12.4 m", to the nearest centimetre.
pub fn parse(text: Str) -> Distance? {
  number = (text.trim().strip_suffix("m") else text).trim()
  has_comma = number.has(',')
  (whole, rest) = if has_comma { number.cut(',') } else { number.cut('.') }
  decimals = rest else "0"

  // "1,250" could be a little over a metre, or over a kilometre.
  if decimals.is_empty() or decimals.size > (if has_comma { 2 } else { 3 }) { return none }
  whole_metres = try Distance.of(try whole.parse_digits(10))
  millimetres = try decimals.pad_end(3, fill: '0').parse_digits(10)
  Distance.of(whole_metres * 100 + (millimetres + 5) / 10)
}
