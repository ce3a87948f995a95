// Decides what may be said of each length of a tunnel. A log only lists what's wrong, so silence
// means "sound" only where a camera is known to have looked.
import ./distance { Distance, Span }

pub table Condition | label: Str     | color: Literal {
  sound             | "Sound"        | "#7fbf9b"
  defective         | "Defective"    | "#e8836f"
  unconfirmed       | "Unconfirmed"  | "#b7a3e0"
  unsurveyed        | "Not surveyed" | "#f5c531"
}

// How far one camera went, and the lengths on the way that it can't vouch for.
pub data Sweep { reach: Span, blind: List<Span> }

pub fn Sweep.saw(self, at: Int) -> Bool { @reach.has(at) and not @blind.any(span => span.has(at)) }

// `doubts` are the lengths round codes whose meaning isn't known yet.
pub data Evidence { sweeps: List<Sweep>, defects: List<Span> = [], doubts: List<Span> = [] }

pub data Length { span: Span, condition: Condition }

pub fn Evidence.condition_at(self, at: Int) -> Condition {
  if not @sweeps.any(sweep => sweep.saw(at)) { return :unsurveyed }
  if @defects.any(span => span.has(at)) { return :defective }
  if @doubts.any(span => span.has(at)) { :unconfirmed } else { :sound }
}

// Divides a tunnel into lengths that each have one condition.
pub fn Evidence.divide(self, tunnel_length: Distance) -> List<Length> {
  claim are_end_to_end(result, tunnel_length)
  claim every length in result { @describes(length) and length.span.length() > 0 }

  var lengths = List<Length>()
  var from: Distance = 0
  while from < tunnel_length {
    length = @length_from(from, tunnel_length)
    lengths.push(length)
    from = length.span.to
  }

  lengths
}

// The lengths run from 0 to `end`, with no gap and no overlap.
pub spec fn are_end_to_end(lengths: [Length], end: Int) -> Bool {
  if lengths.is_empty() { return end == 0 }
  lengths[0].span.from == 0
    and lengths[lengths.size - 1].span.to == end
    and every i in 1..lengths.size { lengths[i - 1].span.to == lengths[i].span.from }
}

pub proof fn lengths_cover_the_tunnel(lengths: [Length], end: Int, at: Int) {
  require are_end_to_end(lengths, end) and 0 <= at < end
  claim any length in lengths { length.span.has(at) }

  // It's in the first length that ends beyond it.
  if lengths.find_where(length => at < length.span.to) is some(i) { prove lengths[i].span.has(at) }
}

pub proof fn lengths_are_in_order(lengths: [Length], end: Int) {
  require are_end_to_end(lengths, end)
  claim every later, length in lengths {
    length.span.to <= end
      and every earlier in 0..later { lengths[earlier].span.to <= length.span.from }
  }

  if lengths.last() is some(last) {
    lengths_are_in_order(lengths[..lengths.size - 1], last.span.from)
  }
}

// Every centimetre has the length's condition, and a sound length has no defect inside it.
pub spec fn Evidence.describes(self, length: Length) -> Bool {
  Span { from, to } = length.span
  (every at in from..to { @condition_at(at) == length.condition })
    and (length.condition != :sound
      or every defect in @defects { defect.to <= from or to <= defect.from })
}

fn Evidence.length_from(self, from: Distance, limit: Distance) -> Length {
  require from < limit
  claim result.span.from == from and from < result.span.to <= limit and @describes(result)

  condition = @condition_at(from)
  var to = @next_edge(from, limit)
  while to < limit and @condition_at(to) == condition {
    if condition == :sound and @defects.any(defect => defect.from == to) { break }
    to = @next_edge(to, limit)
  }

  Length { span: Span { from, to }, condition }
}

// The next place at which any span begins or ends. The condition can't change before that.
fn Evidence.next_edge(self, from: Distance, limit: Distance) -> Distance {
  require from < limit
  claim from < result <= limit
  claim every at in from..result { @condition_at(at) == @condition_at(from) }
  claim has_no_edge(@defects, from, result)

  var edge = next_edge_among(@doubts, from, next_edge_among(@defects, from, limit))
  for i, sweep in @sweeps {
    // The edge only moves nearer, so it stays short of every defect's and every doubt's.
    invariant has_no_edge(@defects, from, edge) and has_no_edge(@doubts, from, edge)

    // None of the cameras so far starts or stops seeing before it.
    invariant every done in @sweeps[..i] {
      every at in from..edge { done.saw(at) == done.saw(from) }
    }

    edge = sweep.next_edge(from, edge)
  }

  edge
}

fn Sweep.next_edge(self, from: Distance, limit: Distance) -> Distance {
  require from < limit
  claim from < result <= limit and every at in from..result { @saw(at) == @saw(from) }

  next_edge_among(@blind, from, next_edge_among([@reach], from, limit))
}

fn next_edge_among(spans: [Span], from: Distance, limit: Distance) -> Distance {
  require from < limit
  claim from < result <= limit and has_no_edge(spans, from, result)

  var edge = limit
  for span in spans {
    if from < span.to < edge { edge = span.to }
    if from < span.from < edge { edge = span.from }
  }

  edge
}

spec fn has_no_edge(spans: [Span], from: Int, to: Int) -> Bool {
  every span in spans { not (from < span.from < to) and not (from < span.to < to) }
}

pub fn total(lengths: [Length], condition: Condition) -> Int {
  claim result == sum_of(lengths, condition)

  lengths.filter(length => length.condition == condition).sum(length => length.span.length())
}

spec fn sum_of(lengths: [Length], condition: Condition) -> Int {
  lengths.sum(length => if length.condition == condition {
    length.span.to - length.span.from
  } else {
    0
  })
}

pub proof fn totals_add_up(lengths: [Length], end: Int) {
  require are_end_to_end(lengths, end)
  claim sum_of(lengths, :sound)
      + sum_of(lengths, :defective)
      + sum_of(lengths, :unconfirmed)
      + sum_of(lengths, :unsurveyed)
    == end

  if lengths.last() is some(last) { totals_add_up(lengths[..lengths.size - 1], last.span.from) }
}
