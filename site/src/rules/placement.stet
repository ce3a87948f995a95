// Puts one run's cable readings onto its tunnel's scale, which counts from the first shaft.
import ./distance { Distance, Span }
import ./observation { Observation, reverse_run, reverse_span }
import ./scale { Scale, stretching_keeps_order }

pub data Placement { scale: Scale, tunnel_length: Distance, is_reversed: Bool }

// A reading that would fall outside the tunnel is put at the shaft. The page raises a query for it.
pub fn Placement.offset_at(self, cable: Distance) -> Distance {
  @scale.offset_at(cable).clamp(0, @tunnel_length)
}

// Whether a reading would fall past the shaft that its run was heading for.
pub fn Placement.is_beyond(self, cable: Distance) -> Bool {
  @scale.offset_at(cable) > @tunnel_length
}

// This holds because stretching keeps readings in order.
pub proof fn what_follows_is_beyond_too(placement: Placement) {
  claim every earlier: Distance {
    every later: Distance {
      if earlier <= later and placement.is_beyond(earlier) { placement.is_beyond(later) }
    }
  }
}

pub fn Placement.locate(self, cable: Distance) -> Distance {
  spec stretched = @scale.offset_at(cable)
  claim result <= @tunnel_length
  claim (result - if @is_reversed { @tunnel_length } else { 0 }).abs()
    == max(0, min(stretched, @tunnel_length))

  if @is_reversed { @tunnel_length - @offset_at(cable) } else { @offset_at(cable) }
}

// Whether the centimetre of tunnel that begins at `at` lies between two cable readings.
pub spec fn Placement.is_between(self, at: Int, one: Distance, other: Distance) -> Bool {
  @locate(one) <= at < @locate(other) or @locate(other) <= at < @locate(one)
}

pub proof fn placing_keeps_order(placement: Placement, earlier: Distance, later: Distance) {
  require earlier <= later
  claim if placement.is_reversed {
    placement.locate(earlier) >= placement.locate(later)
  } else {
    placement.locate(earlier) <= placement.locate(later)
  }

  // Keeping readings inside the tunnel can make them equal, but only stretching could swap them.
  stretching_keeps_order(placement.scale, earlier, later)
}

fn Placement.stretch(self, cable: Span) -> Span {
  Span.between(@offset_at(cable.from), @offset_at(cable.to))
}

pub fn Placement.locate_span(self, cable: Span) -> Span {
  claim result == Span.between(@locate(cable.from), @locate(cable.to))
  claim every reading: Distance {
    if cable.from <= reading <= cable.to { result.from <= @locate(reading) <= result.to }
  }

  // Neither end can be stretched past a reading between them.
  prove every reading: Distance {
    if cable.from <= reading <= cable.to {
      @offset_at(cable.from) <= @offset_at(reading) <= @offset_at(cable.to)
    }
  } by {
    if cable.from <= reading <= cable.to {
      placing_keeps_order(self, cable.from, reading)
      placing_keeps_order(self, reading, cable.to)
    }
  }

  if @is_reversed { reverse_span(@stretch(cable), @tunnel_length) } else { @stretch(cable) }
}

// Two lengths of cable begin in the tunnel in the order of their ends that are nearer the first
// shaft.
pub proof fn placing_keeps_spans_in_order(placement: Placement, one: Span, other: Span) {
  claim if placement.locate_span(one).from < placement.locate_span(other).from {
    if placement.is_reversed { one.to > other.to } else { one.from < other.from }
  }

  // Each span's own ends stay in order, and so do the two spans' matching ends.
  placing_keeps_order(placement, one.from, one.to)
  placing_keeps_order(placement, other.from, other.to)
  if other.from <= one.from { placing_keeps_order(placement, other.from, one.from) }
  if one.to <= other.to { placing_keeps_order(placement, one.to, other.to) }
}

// Stretches a run, and then reverses it if it came from the far shaft.
pub fn Placement.place(self, run: [Observation]) -> List<Observation> {
  claim @are_placings_of(result, run)

  stretched = run.map(logged => Observation { ..logged, span: @stretch(logged.span) })
  if @is_reversed { reverse_run(stretched, @tunnel_length) } else { stretched }
}

pub spec fn Placement.are_placings_of(self, placed: [Observation], logged: [Observation]) -> Bool {
  placed.size == logged.size and every i, seen in placed {
    @is_placing_of(seen, logged[if @is_reversed { logged.size - 1 - i } else { i }])
  }
}

spec fn Placement.is_placing_of(self, placed: Observation, logged: Observation) -> Bool {
  placed.kind == logged.kind
    and placed.cable == logged.cable
    and placed.source == logged.source
    and placed.span == @locate_span(logged.span)
    and placed.clocks.size == logged.clocks.size
    and every i, position in logged.clocks {
      if @is_reversed {
        placed.clocks[logged.clocks.size - 1 - i] == position.mirrored()
      } else {
        placed.clocks[i] == position
      }
    }
}
