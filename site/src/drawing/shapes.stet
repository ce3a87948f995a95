// A drawing is laid out as plain shapes, so that the page and an exported file show the same one.

pub const paper: Literal = "#fffdf7"
pub const ink: Literal = "#1d3135"
pub const faint_ink: Literal = "#5d6d70"
pub const guide: Literal = "#c4cac6"
pub const accent: Literal = "#14666b"
pub const tie_ink: Literal = "#a3267f"
pub const hatching: Literal = "url(#hatching)"

pub const font_size = 12

pub data Drawing { title: Text, width: F64, height: F64, shapes: List<Shape> }

pub type Shape = block(Block) | outline(Outline) | label(Label)

// A `title` shows when the pointer rests on its shape.
pub data Block {
  x: F64,
  y: F64,
  width: F64,
  height: F64,
  fill: Literal = "none",
  stroke: Literal = "none",
  radius: F64 = 0.0,
  opacity: F64 = 1.0,
  title: Text? = none,
}

pub data Outline {
  points: List<(F64, F64)>,
  fill: Literal = "none",
  stroke: Literal = "none",
  weight: F64 = 1.0,
  title: Text? = none,
}

pub type Align = start | middle | end

pub data Label {
  x: F64,
  y: F64,
  text: Text,
  align: Align = :start,
  fill: Literal = faint_ink,
  weight: Int = 400,
}

pub fn line(
  from: (F64, F64),
  to: (F64, F64),
  stroke: Literal,
  weight: F64 = 1.0,
  title: Text? = none,
) -> Shape {
  :outline(Outline { points: [from, to], stroke, weight, title })
}

pub fn pin_mark(x: F64, y: F64) -> Shape {
  corners = [(x, y - 7.0), (x + 6.0, y), (x, y + 7.0), (x - 6.0, y), (x, y - 7.0)]
  :outline(Outline { points: corners, fill: ink, stroke: paper })
}

// A ring, with room inside for a pin on the same reading. It's struck out if the tie is set aside.
pub fn tie_mark(x: F64, y: F64, is_set_aside: Bool, title: Text? = none) -> Shape {
  // The ring begins and ends at its upper right, where the stroke across it starts.
  var points = List.filled_by(17, i => {
    angle = (F64(i - 2) * 22.5).to_radians()
    (x + 8.5 * angle.cos(), y + 8.5 * angle.sin())
  })

  if is_set_aside { points.push(points[8]) }
  stroke = if is_set_aside { faint_ink } else { tie_ink }
  :outline(Outline { points, fill: "transparent", stroke, weight: 2.0, title })
}

// An arrowhead whose tip is at the given point.
pub fn arrowhead(x: F64, y: F64, points_left: Bool) -> Shape {
  base = if points_left { x + 11.0 } else { x - 11.0 }
  :outline(Outline { points: [(x, y), (base, y - 7.0), (base, y + 7.0)], fill: accent })
}

pub fn Outline.points_text(self) -> Text {
  @points.map(((x, y)) => "{x.to_fixed(1)},{y.to_fixed(1)}").join(" ")
}

// A generous guess, since text can't be measured without a browser.
pub fn text_width(text: Str) -> F64 { F64(text.char_count()) * 6.8 }
