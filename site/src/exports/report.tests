import ../rules/alignment { align }
import ../rules/codes { CodeBook }
import ../rules/fixtures { Trip, both_gave_up, run_from, tie_of, tied, tunnel_after, tunnel_with }
import ../rules/project { End, Landmark, Pin, Run, Tunnel }
import ./spreadsheet { schedule_csv }

// What's between each opening and the next closing.
fn pieces(text: Str, opening: Str, closing: Str) -> List<Text> {
  text.split_text(opening).list()[1..].map(rest => "{rest.cut_text(closing).0}")
}

fn report_on(tunnel: Tunnel) -> Text { report_html(align(tunnel, CodeBook())).into_text() }

fn tunnel_of(lines: [Str], from: End = :first, pins: [Pin] = []) -> Tunnel {
  tunnel_with([run_from(from, lines, pins)])
}

fn cells_in(html: Str) -> List<List<Text>> {
  pieces(html, "<tr class='", "</tr>").map(row => pieces(row, "<td>", "</td>"))
}

// Each row's reference, finding, from, to and length.
fn rows_in(html: Str) -> List<Text> { cells_in(html).map(cells => cells[..5].join("|")) }

fn totals_in(html: Str) -> List<Text> {
  ["Sound", "Defective", "Unconfirmed", "Not surveyed"].map(
    label => pieces(html, "· {label}: ", " m")[0]
  )
}

fn length_in(html: Str) -> Text { pieces(html, "<p>A to B, ", " m.")[0] }

fn read_back(figure: Str) -> Int {
  if figure.cut('.').1?.size != 1 { panic("a figure has one decimal") }
  distance.parse(figure) else panic("a figure is in metres")
}

fn span_in(cells: [Text]) -> Span {
  Span { from: read_back(cells[2]), to: read_back(cells[if cells[3] == "" { 2 } else { 3 }]) }
}

test "the report reads back as the schedule, row for row" (one: Trip, other: Trip) {
  alignment = align(tunnel_after([one, other]), CodeBook())
  written = pieces(report_html(alignment).text(), "<tr class='", "</tr>")
  scheduled = Rounding(alignment).rows(schedule.rows(alignment))
  expect written.size == scheduled.size
  for i, row in scheduled {
    cells = pieces(written[i], "<td>", "</td>")
    expect written[i].starts_with("{row.category.name}'")
    expect cells[0] == row.reference and cells[1] == row.finding
    expect span_in(cells) == Span { from: row.from, to: row.to }
    expect (distance.parse(cells[4]) else 0) == row.to - row.from
    expect cells[5] == clocks_text(row.clocks)
  }
}

test "the report has the page's findings, each within a tenth" (one: Trip, other: Trip) {
  alignment = align(tunnel_after([one, other]), CodeBook())
  written = cells_in(report_html(alignment).text()).filter(cells => cells[6] != "")
  found = schedule.rows(alignment).filter(row => row.run_number is not none)
  expect written.map(cells => (cells[0], cells[1], cells[6]))
    == found.map(row => (row.reference, row.finding, row.source))
  for i, row in found {
    span = span_in(written[i])
    expect (span.from - row.from).abs() < 10 and (span.to - row.to).abs() < 10
  }
}

test "the report's totals add up to the tunnel, and agree with its rows" (
  one: Trip,
  other: Trip,
  extra: u8,
) {
  html = report_on(Tunnel { ..tunnel_after([one, other]), length: 10_000 + Int(extra) })
  totals = totals_in(html).map(it => read_back(it))
  expect totals.sum() == read_back(length_in(html))
  expect (totals.sum() - 10_000 - extra).abs() < 10
  for (i, label) in [(0, "Sound"), (2, "Unconfirmed"), (3, "Not surveyed")] {
    expect totals[i] == cells_in(html).filter(it => it[1] == label).sum(it => read_back(it[4]))
  }
}

test "every gap is printed as not surveyed, and never as sound" (one: Trip, other: Trip) {
  alignment = align(tunnel_after([one, other]), CodeBook())
  written = cells_in(report_html(alignment).text())
  sound = written.filter(cells => cells[1] == "Sound").map(it => span_in(it))
  unseen = written.filter(cells => cells[1] == "Not surveyed").map(it => span_in(it))
  for gap in alignment.lengths.filter(it => it.condition == :unsurveyed).map(it => it.span) {
    expect sound.all(span => span.to <= gap.from or gap.to <= span.from)
    expect [gap.from, gap.to - 1].all(at => unseen.any(span => span.has(at)))
  }
}

test "a stretched run is printed to a tenth, and the report says so once" {
  pin = Pin { cable: 10_200, anchor: :shaft(:last) }
  html = report_on(tunnel_of(["0 ST", "40 CL 3", "102 MH"], pins: [pin]))
  expect length_in(html) == "100.0"
  expect rows_in(html)
    == ["|Sound|0.0|39.2|39.2", "D1|Crack|39.2||", "|Sound|39.2|100.0|60.8", "|Shaft|100.0||"]
  expect html.split_text("tenth of a metre").list().size == 2
}

test "halves are rounded up, from either shaft" {
  (from, expected) = each((End.first, "20.1 30.2"), (End.last, "69.9 79.9"))
  html = report_on(tunnel_of(["0 ST", "20.14 JN", "30.15 JN", "100 FH"], from: from))
  expect cells_in(html).filter(cells => cells[1] == "Connection").map(cells => cells[2]).join(" ")
    == expected
}

test "lengths and totals are worked out from the printed distances" {
  tunnel = tunnel_of(["0 ST", "30.04 CL 3 S", "40.26 CL 3 F", "100 FH"])
  html = report_on(tunnel)
  expect rows_in(html)[1] == "D1|Crack|30.0|40.3|10.3"
  expect totals_in(html) == ["89.7", "10.3", "0.0", "0.0"]
  expect schedule_csv(align(tunnel, CodeBook())).contains("D1,Crack,30.04,40.26,10.22,")
}

test "a length of pipe that comes to nothing has no row" {
  tunnel = tunnel_of(["0 ST", "50.01 CL 3", "50.04 IR 9", "100 FH"])
  expect rows_in(report_on(tunnel))
    == ["|Sound|0.0|50.0|50.0", "D1|Crack|50.0||", "D2|Leak|50.0||", "|Sound|50.0|100.0|50.0"]
  expect schedule_csv(align(tunnel, CodeBook())).contains(",Sound,50.01,50.04,0.03,")
}

test "a finding that comes to no length is printed as a spot" {
  html = report_on(tunnel_of(["0 ST", "50.01 CL 3 S", "50.04 CL 3 F", "100 FH"]))
  expect rows_in(html) == ["|Sound|0.0|50.0|50.0", "D1|Crack|50.0||", "|Sound|50.0|100.0|50.0"]
  expect totals_in(html) == ["100.0", "0.0", "0.0", "0.0"]
}

test "gaps that are in whole tenths are printed as they are" {
  html = report_on(tunnel_of(["0 ST", "10.2 CU S", "20.4 CU F", "60 SA"]))
  expect rows_in(html).filter(row => row.contains("Not surveyed"))
    == ["|Not surveyed|10.2|20.4|10.2", "|Not surveyed|60.0|100.0|40.0"]
  expect totals_in(html) == ["49.8", "0.0", "0.0", "50.2"]
}

test "a tie's spot is rounded, and its readings aren't" {
  pinned = Run { ..both_gave_up[0], pins: [Pin { cable: 2040, anchor: :landmark("gully") }] }
  html = report_on(Tunnel {
    ..tied([pinned, both_gave_up[1]], [tie_of(3060, 7140)]),
    landmarks: [Landmark { id: "gully", name: "Gully", at: 2100 }],
  })

  expect rows_in(html) == [
    "|Sound|0.0|100.0|100.0",
    "|Connection|21.0||",
    "|Survey abandoned|27.3||",
    "|Connection|30.9||",
    "|Connection|30.9||",
    "|Survey abandoned|40.3||",
  ]
  both = "Run 1 at 30.60 m and Run 2 at 71.40 m of cable are tied."
  expect html.contains("<li>{both} The spot is 30.9 m from A,")
  expect html.contains("<title>{both} The spot is 30.88 m from A,")
}

test "a tie beside a gap is printed where its findings are" {
  run = run_from(:first, ["0 ST", "60.06 JN", "{each("60.06", "60.08")} SA"])
  html = report_on(tied([run, run], [tie_of(6006, 6006)]))
  expect rows_in(html).count(row => row == "|Connection|60.0||") == 2
  expect html.contains("The spot is 60.0 m from A")
}

test "the tunnel's length is rounded too" {
  html = report_on(Tunnel { ..tunnel_of(["0 ST", "87.24 FH"]), length: 8724 })
  expect length_in(html) == "87.2" and rows_in(html) == ["|Sound|0.0|87.2|87.2"]
}

test "a query keeps its centimetres" {
  alignment = align(tunnel_of(["0 ST", "20.14 CU", "30.15 JN", "100 FH"]), CodeBook())
  expect pieces(report_html(alignment).text(), "<h2>Open queries</h2>", "</ul>")[0]
    .contains("30.15")
}
