// The horizontal scale of a drawing, and labels that are spread along it.
import ../rules/distance { Span, metres }
import ./shapes { Label, Shape, faint_ink, line, text_width }

pub const margin = 40.0

// `shown` is the length of tunnel that fills a drawing of this width, between its margins.
pub data Axis { shown: Span, width: F64 } where shown.from < shown.to

pub fn Axis.x(self, at: Int) -> F64 {
  exact = margin + F64(at - @shown.from) / F64(@shown.length()) * (@width - 2.0 * margin)
  (exact * 10.0).round() / 10.0
}

pub fn Axis.shows(self, at: Int) -> Bool { @shown.from <= at <= @shown.to }

// The left and right edges of the part of a span that's in view.
pub fn Axis.edges(self, span: Span) -> (F64, F64)? {
  (from, to) = (max(span.from, @shown.from), min(span.to, @shown.to))
  if from > to or (from == to and span.length() > 0) { return none }
  (@x(from), @x(to))
}

pub fn Axis.ticks(self, y: F64) -> List<Shape> {
  step = @tick_step()
  var drawn = List<Shape>()
  for i in @shown.from.ceil_div(step)..=@shown.to / step {
    (at, x) = (i * step, @x(i * step))
    text = if step >= 100 { "{at / 100} m" } else { "{metres(at)} m" }
    drawn.push(line((x, y), (x, y + 5.0), faint_ink))
    drawn.push(:label(Label { x, y: y + 18.0, text, align: :middle }))
  }

  drawn
}

// The smallest round step whose labels don't touch.
fn Axis.tick_step(self) -> Int {
  most_ticks = ((@width - 2.0 * margin) / 64.0).to_int_clamped(1, 100)
  var power = 1
  loop {
    for factor in [1, 2, 5] {
      if power * factor * most_ticks >= @shown.length() { return power * factor }
    }

    power *= 10
  }
}

// Rows of labels. `ends` has where the last label in each row stops.
pub type Tiers { ends: List<F64> = [], most: Int, width: F64 }

pub fn Tiers.new(most: Int, width: F64) -> Tiers { Tiers { most, width } }

pub fn Tiers.count(self) -> Size { @ends.size }

// Finds a label its row and its left edge, which is `x` unless it would then leave the drawing.
// Labels have to come from left to right. It returns none if every row is taken there.
pub fn Tiers.fit(edit self, x: F64, text: Str) -> (Size, F64)? {
  left = max(2.0, min(x, @width - text_width(text) - 2.0))
  tier = @ends.find_where(end => end <= left) else @ends.size
  if tier >= @most { return none }
  if tier == @ends.size { @ends.push(0.0) }
  @ends[tier] = left + text_width(text) + 8.0
  (tier, left)
}
