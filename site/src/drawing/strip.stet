// The strip drawing. From the top it has the defects' names, the wall, the scale, a lane for each
// run, the landmarks' names and a key.
import ../rules/aligned_run { AlignedRun, extent }
import ../rules/alignment { Alignment }
import ../rules/coverage { Evidence }
import ../rules/findings { Finding }
import ../rules/project { Tunnel }
import ../rules/schedule { category_of }
import ../rules/tie_text { describe_tie }
import ./axis { Axis, Tiers, margin }
import ./legend { draw_legend }
import ./shapes {
  Block, Drawing, Label, Shape, accent, arrowhead, pin_mark, guide, ink, line, paper, text_width,
  tie_mark,
}
import ./wall { draw_wall, wall_height }

const tier_height = 17.0
const lane_height = 36.0
const lane_line = 24.0
const shaft_width = 12.0

pub fn draw_strip(alignment: Alignment, axis: Axis) -> Drawing {
  (callouts, wall_top) = draw_callouts(axis, alignment.findings)
  lanes_top = wall_top + wall_height + 30.0
  lanes_bottom = lanes_top + lane_height * F64(alignment.runs.size)
  (places, places_bottom) = draw_places(axis, alignment.tunnel, lanes_top - 4.0, lanes_bottom)
  (key, height) = draw_legend(alignment, axis.width, places_bottom + 22.0)
  var drawn = callouts + places + key
  drawn.append(draw_shafts(axis, alignment.tunnel, wall_top))
  drawn.append(draw_wall(axis, wall_top, alignment.lengths, alignment.findings))
  drawn.append(axis.ticks(wall_top + wall_height))
  for i, run in alignment.runs {
    drawn.append(draw_lane(axis, run, lanes_top + lane_height * F64(i)))
  }

  drawn.append(draw_ties(axis, alignment, lanes_top))
  Drawing {
    title: "Strip drawing of {alignment.tunnel.name}",
    width: axis.width,
    height,
    shapes: drawn,
  }
}

// Returns the names that there's room for, and where the wall can begin below them.
fn draw_callouts(axis: Axis, findings: [Finding]) -> (List<Shape>, F64) {
  var tiers = Tiers(6, axis.width), named = Set<Int>(), fitted = List<(Finding, F64, Size, F64)>()
  for finding in findings.filter(it => it.needs_attention()) {
    (x, _) = axis.edges(finding.seen.span) else continue
    if finding.number is some(number) and not named.add(number) { continue }
    (tier, left) = tiers.fit(x + 4.0, finding.name()) else continue
    fitted.push((finding, x, tier, left))
  }

  bottom = 34.0 + tier_height * F64(tiers.count())
  var leaders = List<Shape>(), names = List<Shape>()
  for (finding, x, tier, left) in fitted {
    (y, fill) = (bottom - 22.0 - tier_height * F64(tier), category_of(finding.seen.kind).color)
    leaders.push(line((x, y - 10.0), (x, bottom), fill))
    names.append(on_paper(Label { x: left, y, text: finding.name(), fill: ink }))
  }

  (leaders + names, bottom)
}

// Blanks out any line that passes behind the label.
fn on_paper(label: Label) -> List<Shape> {
  patch = Block {
    x: label.x - 1.0,
    y: label.y - 11.0,
    width: text_width(label.text),
    height: 15.0,
    fill: paper,
  }

  [:block(patch), :label(label)]
}

fn draw_shafts(axis: Axis, tunnel: Tunnel, wall_top: F64) -> List<Shape> {
  shaft = Block {
    x: 0.0,
    y: wall_top - 14.0,
    width: shaft_width,
    height: wall_height + 14.5,
    fill: ink,
  }

  var drawn = List<Shape>()
  if axis.shows(0) {
    drawn.push(:block(Block { ..shaft, x: margin - shaft_width }))
  }

  if axis.shows(tunnel.length) {
    drawn.push(:block(Block { ..shaft, x: axis.width - margin }))
  }

  drawn
}

// The line is thick where the run vouches for the tunnel, and thin where it only passed through.
fn draw_lane(axis: Axis, aligned_run: AlignedRun, top: F64) -> List<Shape> {
  (placement, y) = (aligned_run.placement, top + lane_line)
  travelled = extent(aligned_run.log, placement)
  (left, right) = axis.edges(travelled) else return []
  text = "{aligned_run.title()} · {aligned_run.run.crew}"
  beside_start = if placement.is_reversed { right - text_width(text) } else { left + 4.0 }
  x = max(2.0, min(beside_start, axis.width - text_width(text)))
  var drawn = on_paper(Label { x, y: y - 11.0, text, fill: accent, weight: 600 })
  drawn.push(line((left, y), (right, y), accent))
  for length in Evidence { sweeps: [aligned_run.sweep] }.divide(placement.tunnel_length) {
    if length.condition == :unsurveyed { continue }
    (from, to) = axis.edges(length.span) else continue
    drawn.push(
      line(
        (from, y),
        (to, y),
        accent,
        weight: 4.0,
        title: "{aligned_run.title()} saw {length.span.text()}",
      )
    )
  }

  stop = if placement.is_reversed { travelled.from } else { travelled.to }
  if axis.shows(stop) {
    drawn.push(arrowhead(axis.x(stop), y, placement.is_reversed))
  }

  for at in aligned_run.run.pins.map(pin => placement.locate(pin.cable)) {
    if axis.shows(at) { drawn.push(pin_mark(axis.x(at), y)) }
  }

  drawn
}

// Each tie has a ring in both its runs' lanes.
fn draw_ties(axis: Axis, alignment: Alignment, lanes_top: F64) -> List<Shape> {
  var drawn = List<Shape>()
  for tie in alignment.tunnel.ties {
    for reading in [tie.one, tie.other] {
      at = alignment.locate(reading)
      if not axis.shows(at) { continue }
      y = lanes_top + lane_height * F64(alignment.run_of(reading).number - 1) + lane_line
      drawn.push(
        tie_mark(axis.x(at), y, alignment.fault is not none, title: describe_tie(alignment, tie))
      )
    }
  }

  drawn
}

fn draw_places(axis: Axis, tunnel: Tunnel, top: F64, names_top: F64) -> (List<Shape>, F64) {
  var tiers = Tiers(4, axis.width), guides = List<Shape>(), names = List<Shape>()
  for place in tunnel.places().filter(it => axis.shows(it.at)) {
    (x, half) = (axis.x(place.at), text_width(place.name) / 2.0)
    (tier, left) = tiers.fit(x - half, place.name) else continue
    y = names_top + tier_height * F64(tier + 1)
    weight = if place.anchor is :shaft(_) { 700 } else { 400 }
    guides.push(line((x, top), (x, y - 12.0), guide))
    names.push(:label(Label {
      x: left + half,
      y,
      text: place.name,
      align: :middle,
      fill: ink,
      weight,
    }))
  }

  (guides + names, names_top + tier_height * F64(tiers.count()))
}
