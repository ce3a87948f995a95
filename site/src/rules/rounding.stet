// Takes a tunnel's distances to tenths of a metre, for the report. They're still in centimetres.
// Every distance is rounded by one rule, so a spot has one figure, and nothing changes its order.
import ./alignment { Alignment }
import ./coverage { Length }
import ./distance { Distance, Span }
import ./schedule { Row }

const tenth = 10

// `gaps` are the lengths that nobody surveyed, in their order along the tunnel.
pub type Rounding { gaps: List<Span>, tunnel_length: Distance }

pub fn Rounding.new(aligned: Alignment) -> Rounding {
  gaps = aligned.lengths.filter(length => length.condition == :unsurveyed)
  Rounding { gaps: gaps.map(length => length.span), tunnel_length: aligned.tunnel.length }
}

pub fn Rounding.round(self, at: Distance) -> Distance {
  start = at - at % tenth
  if at <= @pivot(start) { start } else { start + tenth }
}

// In the tenth that begins at `start`, distances up to this one go down, and the rest go up. So the
// length that has this centimetre gets the whole tenth, and it has to be a gap if there's one
// there.
fn Rounding.pivot(self, start: Distance) -> Int {
  middle = start + 4
  next = @gaps.partition_point(gap => gap.to <= middle)
  if next < @gaps.size and @gaps[next].from < start + tenth { return max(@gaps[next].from, middle) }
  if next == 0 or @gaps[next - 1].to <= start { return middle }

  // A gap that has a row anyway is no reason to round the tunnel's length up.
  gap = @gaps[next - 1]
  if @tunnel_length <= middle and gap.from < start { middle } else { gap.to - 1 }
}

// Some of these may come to nothing.
pub fn Rounding.lengths(self, exact: [Length]) -> List<Length> {
  exact.map(length => Length {
    ..length,
    span: Span { from: @round(length.span.from), to: @round(length.span.to) },
  })
}

// Every finding keeps its row, but a length of pipe that comes to nothing doesn't.
pub fn Rounding.rows(self, exact: [Row]) -> List<Row> {
  exact.map(row => @row(row)).filter(row => row.run_number is not none or row.length > 0)
}

fn Rounding.row(self, exact: Row) -> Row {
  (from, to) = (@round(exact.from), @round(exact.to))
  Row { ..exact, from, to, length: to - from }
}
