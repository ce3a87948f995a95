import test_tabs { BrowserTab, css }
import ../page_helpers { open_with }
import ../rules/fixtures { coding_sheet, run_from }

with test_tabs

fn open_two_runs() -> BrowserTab {
  open_with([
    run_from(:first, ["0 ST", "10 IR 3", "40 SA"]),
    run_from(:last, ["0 ST", "10 CL 3 S", "20 CL 3 F", "30 SA"]),
  ])
}

fn shape(title: Str) -> Text { css("#strip [data-tip='{title}']") }

// Where a shape is on the wall, in percent: its left edge, its right edge and its middle's depth.
fn place_of(tab: BrowserTab, title: Str) -> (F64, F64, F64) {
  wall = tab.bounding_box(css("#strip > rect[fill=none]"))
  box = tab.bounding_box(shape(title))
  (
    ((box.x - wall.x) / wall.width * 100.0).round(),
    ((box.x + box.width - wall.x) / wall.width * 100.0).round(),
    ((box.y + box.height / 2.0 - wall.y) / wall.height * 100.0).round(),
  )
}

test "the gap and the defects are drawn at their distances and clock positions" {
  tab = open_two_runs()
  expect place_of(tab, "Not surveyed, 40.00 to 70.00 m") == (40.0, 70.0, 50.0)
  expect place_of(tab, "D1 Leak, 10.00 m") == (10.0, 10.0, 73.0)
  expect place_of(tab, "D2 Crack, 80.00 to 90.00 m") == (80.0, 90.0, 27.0)
  expect tab.is_visible("30.00 m not surveyed")
  expect tab.count(shape("Run 1 saw 0.00 to 40.00 m")) == 1
  expect tab.count(shape("Run 2 saw 70.00 to 100.00 m")) == 1
}

test "a coding sheet's cracks are drawn on the mirrored wall, and its lost view as a gap" {
  tab = open_with([run_from(:last, coding_sheet)])
  expect place_of(tab, "Not surveyed, 60.00 to 80.00 m") == (60.0, 80.0, 50.0)
  expect place_of(tab, "D1 Crack, 60.00 m") == (60.0, 60.0, 31.0)
  expect place_of(tab, "D2 Crack, 90.00 m") == (90.0, 90.0, 27.0)
}

test "zooming spreads a part of the tunnel across the drawing" {
  tab = open_two_runs()
  tab.type("Show from", "50")
  expect place_of(tab, "Not surveyed, 40.00 to 70.00 m") == (0.0, 40.0, 50.0)
  expect tab.count(css("#strip text", text: "D1 Leak")) == 0
  tab.click("Show all")
  expect tab.count(css("#strip text", text: "D1 Leak")) == 1
}

test "thumbs that meet still show a metre" {
  expect span_shown(Range { low: 0, high: 0 }, 6850) == Span { from: 0, to: 100 }
  expect span_shown(Range { low: 69, high: 69 }, 6850) == Span { from: 6750, to: 6850 }
  expect span_shown(Range { low: 1, high: 1 }, 40) == Span { from: 0, to: 40 }
}

test "the scale and the landmarks line up with the wall" {
  tab = open_two_runs()
  wall = tab.bounding_box(css("#strip > rect[fill=none]"))
  for (text, percent) in [("A", 0.0), ("20 m", 20.0), ("Gully", 30.0), ("B", 100.0)] {
    label = tab.bounding_box(css("#strip text", text: text))
    expect ((label.x + label.width / 2.0 - wall.x) / wall.width * 100.0).round() == percent
  }
}
