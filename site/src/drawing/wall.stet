// The tunnel's wall, slit along the invert and unrolled as if seen from above. The crown runs along
// the middle, so each defect is drawn at its clock position as well as its distance.
import ../rules/clock { ClockPosition, Hour }
import ../rules/coverage { Condition, Length }
import ../rules/distance { metres }
import ../rules/findings { Finding }
import ../rules/schedule { category_of }
import ./axis { Axis, margin }
import ./shapes { Block, Label, Shape, hatching, ink, line, paper, text_width }

const band_hours: List<Hour> = [6, 7, 8, 9, 10, 11, 12, 1, 2, 3, 4, 5, 6]
const band_height = 8.0
pub const wall_height = band_height * F64(band_hours.size)

// A spot defect or a short gap is widened to this, so that it can't be missed.
const least_defect_width = 8.0
const least_gap_width = 3.0

const gap_tab_height = 8.0

pub fn draw_wall(axis: Axis, top: F64, lengths: [Length], findings: [Finding]) -> List<Shape> {
  // Gaps go last, so that a neighbour doesn't paint over one that has been widened.
  var drawn = lengths
    .sorted_by(length => length.condition == :unsurveyed)
    .flat_map(length => draw_length(axis, top, length))
  drawn.append(draw_hours(axis, top))
  drawn.append(findings.flat_map(finding => draw_finding(axis, top, finding)))
  width = axis.width - 2.0 * margin
  drawn.push(:block(Block { x: margin, y: top, width, height: wall_height, stroke: ink }))
  drawn + lengths.flat_map(length => label_gap(axis, top, length))
}

fn block_across(edges: (F64, F64), top: F64, least_width: F64) -> Block {
  width = max(edges.1 - edges.0, least_width)
  Block { x: (edges.0 + edges.1 - width) / 2.0, y: top, width, height: wall_height }
}

fn draw_length(axis: Axis, top: F64, length: Length) -> List<Shape> {
  edges = axis.edges(length.span) else return []
  least_width = if length.condition == :unsurveyed { least_gap_width } else { 0.0 }
  title = "{length.condition.label}, {length.span.text()}"
  area = block_across(edges, top, least_width)
  drawn = paint(Block { ..area, title }, length.condition)
  if length.condition != :unsurveyed { return drawn }

  // A defect can cover the whole wall, so a gap also stands out above it.
  drawn + paint(Block { ..area, y: top - gap_tab_height, height: gap_tab_height }, :unsurveyed)
}

// A gap is hatched, so that it still stands out when the drawing is printed without colour.
pub fn paint(area: Block, condition: Condition) -> List<Shape> {
  filled = Block { ..area, fill: condition.color }
  if condition != :unsurveyed { return [:block(Block { ..filled, opacity: 0.45 })] }
  [:block(Block { ..filled, title: none }), :block(Block { ..area, fill: hatching })]
}

fn label_gap(axis: Axis, top: F64, length: Length) -> List<Shape> {
  if length.condition != :unsurveyed { return [] }
  (left, right) = axis.edges(length.span) else return []
  size = "{metres(length.span.length())} m"
  wordings: List<Text> = ["{size} not surveyed", size]
  text = wordings.first_where(it => text_width(it) + 16.0 <= right - left) else return []
  (x, y, width) = ((left + right) / 2.0, top + wall_height / 2.0, text_width(text) + 10.0)
  [
    :block(Block { x: x - width / 2.0, y: y - 11.0, width, height: 22.0, fill: ink, radius: 4.0 }),
    :label(Label { x, y: y + 4.0, text, align: :middle, fill: paper, weight: 600 }),
  ]
}

fn draw_hours(axis: Axis, top: F64) -> List<Shape> {
  var drawn = List<Shape>()
  for band in 0..band_hours.size by 3 {
    y = top + (F64(band) + 0.5) * band_height
    drawn.push(:label(Label {
      x: margin - 18.0,
      y: y + 4.0,
      text: "{band_hours[band]}",
      align: :end,
    }))

    if band_hours[band] != 6 {
      drawn.push(line((margin, y), (axis.width - margin, y), paper, weight: 0.7))
    }
  }

  drawn
}

fn draw_finding(axis: Axis, top: F64, finding: Finding) -> List<Shape> {
  seen = finding.seen
  if not finding.needs_attention() and seen.kind != :connection { return [] }
  color = category_of(seen.kind).color
  hollow = Block {
    ..block_across(axis.edges(seen.span) else return [], top, least_defect_width),
    stroke: color,
    radius: 4.0,
    title: "{finding.name()}, {seen.span.text()}",
  }

  // With no clock position, it could be anywhere round the wall.
  if seen.clocks.is_empty() { return [:block(Block { ..hollow, fill: "transparent" })] }
  fill = if seen.kind == :connection { paper } else { color }
  covered_bands(seen.clocks).map(((first, count)) => {
    Shape.block(Block {
      ..hollow,
      y: top + F64(first) * band_height,
      height: F64(count) * band_height,
      fill,
    })
  })
}

// Each unbroken group of bands that the positions cover, as its first band and its size.
fn covered_bands(clocks: [ClockPosition]) -> List<(Int, Int)> {
  var groups = List<(Int, Int)>()
  for band, hour in band_hours {
    if not clocks.any(position => position.covers(hour)) { continue }
    if groups.last() is some((first, count)) and first + count == band {
      groups[groups.size - 1] = (first, count + 1)
    } else {
      groups.push((band, 1))
    }
  }

  groups
}

expect covered_bands([:arc(11, 1)]) == [(5, 3)]
expect covered_bands([:arc(4, 7)]) == [(0, 2), (10, 3)]
