import ../rules/alignment { align }
import ../rules/answers { alignment_of }
import ../rules/codes { CodeBook }
import ../rules/distance { Span }
import ../rules/fixtures { Trip, both_gave_up, run_from, tie_of, tunnel_after }
import ../rules/project { End, Pin, Run }
import ./shapes { hatching }

test "a reversed run's lane has its pin at the landmark, and its arrow where it stopped" {
  pin = Pin { cable: 3800, anchor: :landmark("bend") }
  alignment = alignment_of([run_from(:last, ["0 ST", "38 LC", "50 SA"], [pin])])

  // A metre is ten units wide here, and the first shaft is at 40.
  lane =
    draw_lane(Axis { shown: Span { from: 0, to: 10_000 }, width: 1080.0 }, alignment.runs[0], 0.0)
  expect lane.has(pin_mark(640.0, 24.0))
  expect lane.has(arrowhead(520.0, 24.0, true))
}

test "a tie has a ring in each lane, which is struck out if it's set aside" {
  (from, second_x, key) = each((End.last, 340.0, "Tie"), (End.first, 754.0, "Tie, set aside"))
  runs = [both_gave_up[0], Run { ..both_gave_up[1], from }]
  alignment = alignment_of(runs, [tie_of(3060, 7140)])
  (is_set_aside, title) = (from == :first, describe_tie(alignment, alignment.tunnel.ties[0]))
  whole = Axis { shown: Span { from: 0, to: 10_000 }, width: 1080.0 }
  expect draw_ties(whole, alignment, 0.0) == [
    tie_mark(if is_set_aside { 346.0 } else { 340.0 }, 24.0, is_set_aside, title: title),
    tie_mark(second_x, 60.0, is_set_aside, title: title),
  ]
  expect draw_ties(Axis { ..whole, shown: Span { from: 0, to: 2000 } }, alignment, 0.0) == []

  drawn = draw_strip(alignment, whole).shapes
  expect drawn.count(shape => shape is :outline(it) and it.title == title) == 2
  expect drawn.any(shape => shape is :label(it) and it.text == key)
}

// The last of the conditions' colours, or the hatching, to be painted on the wall at `x`.
fn paint_at(drawing: Drawing, x: F64) -> Literal {
  var paint: Literal = "none"
  for shape in drawing.shapes {
    :block(block) = shape else continue
    if block.height != wall_height or not (block.x <= x <= block.x + block.width) { continue }
    if block.stroke == "none" { paint = block.fill }
  }

  paint
}

// Whether someone who looks down the drawing at `x` finds hatching that no solid shape covers. The
// key is left out, since it always has some.
fn shows_hatching_at(drawing: Drawing, x: F64) -> Bool {
  var blocks = List<Block>(), wall_bottom = 0.0
  for shape in drawing.shapes {
    :block(block) = shape else continue
    if block.stroke == ink { wall_bottom = block.y + block.height }
    is_clear = block.fill == "none" or block.fill == "transparent"
    if not is_clear and block.x <= x <= block.x + block.width { blocks.push(block) }
  }

  for row in 0..wall_bottom.to_int_clamped(0, 1000) {
    y = F64(row) + 0.5
    if blocks.last_where(it => it.y <= y <= it.y + it.height)?.fill == hatching { return true }
  }

  false
}

type ZoomStart = Int where 0 <= it <= 99

test "every gap is hatched, however short, and the rest has its own colour at any zoom" (
  one: Trip,
  other: Trip,
  zoom: ZoomStart,
) {
  alignment = align(tunnel_after([one, other]), CodeBook())
  shown = Span { from: zoom * 100, to: 10_000 }
  drawing = draw_strip(alignment, Axis { shown, width: 1080.0 })
  per_centimetre = 1000.0 / F64(shown.length())
  for length in alignment.lengths.filter(it => it.span.to > shown.from) {
    left = 40.0 + F64(max(0, length.span.from - shown.from)) * per_centimetre
    right = 40.0 + F64(length.span.to - shown.from) * per_centimetre
    middle = (left + right) / 2.0
    if length.condition == :unsurveyed {
      for x in [left + 0.1, middle - 1.0, middle + 1.0, right - 0.1] {
        expect paint_at(drawing, x) == hatching and shows_hatching_at(drawing, x)
      }
    } else if right - left > 4.0 {
      // A gap that has been widened may cover the very ends.
      for x in [left + 2.0, middle, right - 2.0] {
        expect paint_at(drawing, x) == length.condition.color and not shows_hatching_at(drawing, x)
      }
    }
  }
}

test "a gap still shows beside a collapse, or inside a defect that goes all round" {
  runs = [
    run_from(:first, [
      "0 ST", "10 SW 12-12 S1", "20 CU S2", "24 CU F2", "40 SW 12-12 F1", "60 XP 12-12", "60 SA",
    ]),
    run_from(:last, ["0 ST", "39.4 XP 12-12", "39.4 SA"]),
  ]
  whole = Axis { shown: Span { from: 0, to: 10_000 }, width: 1080.0 }
  drawing = draw_strip(alignment_of(runs), whole)
  expect shows_hatching_at(drawing, whole.x(each(2200, 6030)))
  expect not shows_hatching_at(drawing, whole.x(each(1500, 5000)))
}
