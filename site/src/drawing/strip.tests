import ../rules/alignment { align }
import ../rules/codes { CodeBook }
import ../rules/distance { Span }
import ../rules/fixtures { run_from, tunnel_with }
import ../rules/project { Pin }

test "a reversed run's lane has its pin at the landmark, and its arrow where it stopped" {
  pin = Pin { cable: 3800, anchor: :landmark("bend") }
  aligned = align(tunnel_with([run_from(:last, ["0 ST", "38 LC", "50 SA"], [pin])]), CodeBook())

  // A metre is ten units wide here, and the first shaft is at 40.
  lane =
    draw_lane(Axis { shown: Span { from: 0, to: 10_000 }, width: 1080.0 }, aligned.runs[0], 0.0)
  expect lane.has(pin_mark(640.0, 24.0))
  expect lane.has(arrowhead(520.0, 24.0, true))
}
