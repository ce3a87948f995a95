import ../rules/alignment { align }
import ../rules/answers { alignment_of }
import ../rules/codes { CodeBook }
import ../rules/fixtures { both_gave_up, run_from, tie_of, tunnel_with }
import ../rules/project { Pin }

test "a reversed run's threads lean away from its own shaft" {
  pin = Pin { cable: 3800, anchor: :landmark("bend") }
  tunnel = tunnel_with([run_from(:last, ["19 CL", "38 LC"], [pin])])

  // A metre is ten units wide here, and the first shaft is at 40.
  alignment = align(tunnel, CodeBook())
  drawing = draw_stretch(alignment, alignment.runs[0], 1080.0)
  var threads = List<Text>(), labels = List<Text>()
  for shape in drawing.shapes {
    if shape is :outline(it) and it.title is not none { threads.push(it.points_text()) }
    if shape is :label(it) { labels.push(it.text) }
  }

  expect threads == ["850.0,34.0 840.0,104.0", "660.0,34.0 640.0,104.0"]
  expect labels == ["+5.3%", "Cable, 38.00 m", "Tunnel, 100.00 m"]
}

test "each run has a ring on its cable and in the tunnel, for its own tie alone" {
  alignment = alignment_of(both_gave_up[..] + [both_gave_up[0]], [tie_of(3060, 7140)])
  title = describe_tie(alignment, alignment.tunnel.ties[0])
  for i, x in [346.0, 326.0] {
    drawn = draw_stretch(alignment, alignment.runs[i], 1080.0).shapes
    expect drawn.has(tie_mark(x, cable_y, false, title: title))
    expect drawn.has(tie_mark(340.0, tunnel_y, false, title: title))
    expect not drawn.has(pin_mark(340.0, tunnel_y))
  }

  third = draw_stretch(alignment, alignment.runs[2], 1080.0).shapes
  expect not third.any(shape => shape is :outline(it) and it.title == title)
}
