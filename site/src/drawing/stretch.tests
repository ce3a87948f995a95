import ../rules/alignment { align }
import ../rules/codes { CodeBook }
import ../rules/fixtures { run_from, tunnel_with }
import ../rules/project { Pin }

test "a reversed run's threads lean away from its own shaft" {
  pin = Pin { cable: 3800, anchor: :landmark("bend") }
  tunnel = tunnel_with([run_from(:last, ["19 CL", "38 LC"], [pin])])

  // A metre is ten units wide here, and the first shaft is at 40.
  drawing = draw_stretch(tunnel, align(tunnel, CodeBook()).runs[0], 1080.0)
  var threads = List<Text>(), labels = List<Text>()
  for shape in drawing.shapes {
    if shape is :outline(it) and it.title is not none { threads.push(it.points_text()) }
    if shape is :label(it) { labels.push(it.text) }
  }

  expect threads == ["850.0,34.0 840.0,104.0", "660.0,34.0 640.0,104.0"]
  expect labels == ["+5.3%", "Cable, 38.00 m", "Tunnel, 100.00 m"]
}
