// Shows how one run is stretched. A thread joins each reading on the cable to its place in the
// tunnel. The cable is laid out from the run's own shaft, so the threads lean and never cross.
import ../rules/aligned_run { AlignedRun }
import ../rules/alignment { Alignment }
import ../rules/distance { Distance, Span, metres }
import ../rules/pinning { Leg }
import ../rules/tie_text { describe_tie }
import ./axis { Axis }
import ./shapes {
  Drawing, Label, Outline, Shape, accent, faint_ink, ink, line, pin_mark, text_width, tie_mark,
}

const cable_y = 34.0
const tunnel_y = 104.0
const height = 138.0

const stretched_fill: Literal = "#d5ebe8"
const squeezed_fill: Literal = "#f3e6c8"
const unbelievable_fill: Literal = "#f5c4ba"

data Rulers { axis: Axis, aligned_run: AlignedRun }

pub fn draw_stretch(alignment: Alignment, aligned_run: AlignedRun, width: F64) -> Drawing {
  tunnel = alignment.tunnel
  paid_out = aligned_run.log.entries.last()?.cable else 0
  shown = Span { from: 0, to: max(tunnel.length, paid_out) }
  rulers = Rulers { axis: Axis { shown, width }, aligned_run }
  legs = pinning.legs(aligned_run.placement.scale)
  var drawn = legs.map(leg => rulers.band(leg))
  drawn.append(aligned_run.log.entries.map(entry => rulers.thread(entry.cable)))
  drawn.append(legs.filter_map(leg => rulers.stretch_label(leg)))
  drawn.append(rulers.ruler("Cable", paid_out, cable_y, cable_y - 14.0))
  drawn.append(rulers.ruler("Tunnel", tunnel.length, tunnel_y, tunnel_y + 22.0))
  for pin in aligned_run.run.pins {
    for (x, y) in [rulers.on_cable(pin.cable), rulers.in_tunnel(pin.cable)] {
      drawn.push(pin_mark(x, y))
    }
  }

  for tie in tunnel.ties {
    reading = [tie.one, tie.other].first_where(it => it.run_id == aligned_run.run.id) else continue
    for (x, y) in [rulers.on_cable(reading.cable), rulers.in_tunnel(reading.cable)] {
      drawn.push(tie_mark(x, y, alignment.fault is not none, title: describe_tie(alignment, tie)))
    }
  }

  Drawing { title: "How {aligned_run.title()} is stretched", width, height, shapes: drawn }
}

fn Rulers.x(self, from_shaft: Int) -> F64 {
  @axis.x(if @aligned_run.placement.is_reversed { @axis.shown.to - from_shaft } else { from_shaft })
}

fn Rulers.on_cable(self, cable: Distance) -> (F64, F64) { (@x(cable), cable_y) }

fn Rulers.in_tunnel(self, cable: Distance) -> (F64, F64) {
  (@x(@aligned_run.placement.offset_at(cable)), tunnel_y)
}

fn Rulers.ruler(self, name: Str, length: Distance, y: F64, label_y: F64) -> List<Shape> {
  label = Label {
    x: @x(0),
    y: label_y,
    text: "{name}, {metres(length)} m",
    align: if @aligned_run.placement.is_reversed { :end } else { :start },
  }

  [line((@x(0), y), (@x(length), y), accent, weight: 3.0), :label(label)]
}

fn Rulers.thread(self, cable: Distance) -> Shape {
  title = "{metres(cable)} m of cable is at {metres(@aligned_run.placement.locate(cable))} m"
  line(@on_cable(cable), @in_tunnel(cable), faint_ink, weight: 0.7, title: title)
}

fn Rulers.band(self, leg: Leg) -> Shape {
  Span { from, to } = leg.cable
  points = [@on_cable(from), @on_cable(to), @in_tunnel(to), @in_tunnel(from)]
  :outline(Outline {
    points,
    fill: band_fill(leg.is_believable(@aligned_run.run.slip_limit), leg.slip < 0),
  })
}

table band_fill(is_believable: Bool, is_squeezed: Bool) -> Literal {
  false | _     => unbelievable_fill
  true  | true  => squeezed_fill
  true  | false => stretched_fill
}

fn Rulers.stretch_label(self, leg: Leg) -> Shape? {
  (near, far, text) = (@x(leg.cable.from), @x(leg.cable.to), leg.stretch_text())
  if (far - near).abs() < text_width(text) { return none }
  x = (near + far) / 2.0
  Shape.label(Label { x, y: cable_y + 22.0, text, align: :middle, fill: ink, weight: 700 })
}
