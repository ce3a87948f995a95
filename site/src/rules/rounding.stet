// Takes a tunnel's distances to tenths of a metre, for the report. They're still in centimetres.
// Every distance is rounded by one rule, so a spot has one figure, and nothing changes its order.
import ./alignment { Alignment }
import ./coverage { Length }
import ./distance { Distance, Span }
import ./schedule { Row }

const tenth = 10

// `gaps` are the lengths that nobody surveyed, in their order along the tunnel.
pub type Rounding { gaps: List<Span>, tunnel_length: Distance }
  claim every later, gap in @gaps {
    gap.from < gap.to <= @tunnel_length
      and every earlier in 0..later { @gaps[earlier].to <= gap.from }
  }

pub spec fn Rounding.is_for(self, alignment: Alignment) -> Bool {
  @tunnel_length == alignment.tunnel.length
    and (every gap in @gaps {
      any length in alignment.lengths { length.condition == :unsurveyed and length.span == gap }
    })
    and every length in alignment.lengths {
      length.condition != :unsurveyed or @gaps.has(length.span)
    }
}

pub fn Rounding.new(alignment: Alignment) -> Rounding {
  claim result.is_for(alignment)

  proof coverage.lengths_are_in_order(alignment.lengths, alignment.tunnel.length)
  gaps = alignment.lengths.filter(length => length.condition == :unsurveyed)
  Rounding { gaps: gaps.map(length => length.span), tunnel_length: alignment.tunnel.length }
}

pub fn Rounding.round(self, at: Distance) -> Distance {
  claim result % 10 == 0 and at - 10 < result < at + 10

  // It's the nearest tenth, unless a gap begins or ends between the same two tenths.
  claim result == (at + 5) / 10 * 10
    or any gap in @gaps { gap.from / 10 == at / 10 or gap.to / 10 == at / 10 }

  start = at - at % tenth
  if at <= @pivot(start) { start } else { start + tenth }
}

// In the tenth that begins at `start`, distances up to this one go down, and the rest go up. So the
// length that has this centimetre gets the whole tenth, and it has to be a gap if there's one
// there.
fn Rounding.pivot(self, start: Distance) -> Int {
  claim start <= result < start + tenth
  claim every gap in @gaps {
    if start < gap.to and gap.from < start + tenth {
      (any it in @gaps { it.has(result) })
        or (@tunnel_length <= result and any it in @gaps { it.has(start - 1) })
    }
  }

  middle = start + 4
  next = @gaps.partition_point(gap => gap.to <= middle)
  if next < @gaps.size and @gaps[next].from < start + tenth { return max(@gaps[next].from, middle) }
  if next == 0 or @gaps[next - 1].to <= start { return middle }

  // A gap that has a row anyway is no reason to round the tunnel's length up.
  gap = @gaps[next - 1]
  if @tunnel_length <= middle and gap.from < start { middle } else { gap.to - 1 }
}

pub proof fn rounding_keeps_order(rounding: Rounding, near: Distance, far: Distance) {
  require near <= far
  claim rounding.round(near) <= rounding.round(far)
}

// The centimetre whose condition is printed at `spot`.
pub spec fn Rounding.source_of(self, spot: Distance) -> Int { @pivot(spot - spot % 10) }

pub proof fn a_tenth_follows_its_source(rounding: Rounding, spot: Distance, at: Distance) {
  claim (rounding.round(at) <= spot) == (at <= rounding.source_of(spot))
}

// `spot` is a centimetre of a gap, or the last printed one if that's past the printed length.
pub proof fn a_gap_takes_its_tenth(
  rounding: Rounding,
  alignment: Alignment,
  at: Distance,
  spot: Int,
) {
  require rounding.is_for(alignment)
  require any length in alignment.lengths {
    length.condition == :unsurveyed and length.span.has(at)
  }

  require spot == min(at, rounding.round(alignment.tunnel.length) - 1)
  claim spot >= 0 and any length in alignment.lengths {
    length.condition == :unsurveyed and length.span.has(rounding.source_of(spot))
  }

  prove any gap in rounding.gaps { gap.has(at) }

  start = at - at % 10
  end = rounding.round(alignment.tunnel.length)

  // Either its tenth is cut off, and the gap reaches back into the one before, or it's printed.
  if alignment.tunnel.length <= rounding.pivot(start) {
    prove end == start
  } else {
    prove end >= start + 10
  }
}

// Some of these may come to nothing.
pub fn Rounding.lengths(self, exact: [Length]) -> List<Length> {
  exact.map(length => Length {
    ..length,
    span: Span { from: @round(length.span.from), to: @round(length.span.to) },
  })
}

// Every finding keeps its row, but a length of pipe that comes to nothing doesn't.
pub fn Rounding.rows(self, exact: [Row]) -> List<Row> {
  claim result.filter(is_finding) == exact.filter(is_finding).map(row => @row(row))
  claim @are_rounded_from(result, exact)

  var printed = List<Row>()
  for row in exact {
    rounded = @row(row)
    if is_finding(rounded) or rounded.length > 0 { printed.push(rounded) }
  }

  printed
}

// Each printed row is an exact one, and each exact row that comes to some length is printed.
pub spec fn Rounding.are_rounded_from(self, printed: [Row], exact: [Row]) -> Bool {
  (every row in printed {
    (is_finding(row) or row.length > 0) and any it in exact { @is_rounded_from(row, it) }
  })
    and every it in exact {
      @round(it.from) == @round(it.to) or any row in printed { @is_rounded_from(row, it) }
    }
}

// Only its distances differ, and its length is worked out from its printed ends.
spec fn Rounding.is_rounded_from(self, row: Row, exact: Row) -> Bool {
  row == Row { ..exact, from: @round(exact.from), to: @round(exact.to), length: row.length }
    and row.length == row.to - row.from
}

fn is_finding(row: Row) -> Bool { row.run_number is not none }

fn Rounding.row(self, exact: Row) -> Row {
  claim @is_rounded_from(result, exact)

  (from, to) = (@round(exact.from), @round(exact.to))
  Row { ..exact, from, to, length: to - from }
}

// The report's four totals add up to the tunnel's length as it's printed.
pub proof fn printed_totals_add_up(rounding: Rounding, alignment: Alignment) {
  spec printed = rounding.lengths(alignment.lengths)

  claim coverage.total(printed, :sound)
      + coverage.total(printed, :defective)
      + coverage.total(printed, :unconfirmed)
      + coverage.total(printed, :unsurveyed)
    == rounding.round(alignment.tunnel.length)

  coverage.totals_add_up(printed, rounding.round(alignment.tunnel.length))
}
