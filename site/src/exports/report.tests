import ../rules/alignment { align }
import ../rules/codes { CodeBook }
import ../rules/fixtures { Trip, tunnel_after }

// What's between each opening and the next closing.
fn pieces(text: Str, opening: Str, closing: Str) -> List<Text> {
  text.split_text(opening).list()[1..].map(rest => "{rest.cut_text(closing).0}")
}

test "the report reads back as the schedule, row for row" (one: Trip, other: Trip) {
  aligned = align(tunnel_after([one, other]), CodeBook())
  written = pieces(report_html(aligned).text(), "<tr class='", "</tr>")
  scheduled = schedule.rows(aligned)
  expect written.size == scheduled.size
  for i, row in scheduled {
    cells = pieces(written[i], "<td>", "</td>")
    expect written[i].starts_with("{row.category.name}'")
    expect cells[0] == row.reference and cells[1] == row.finding
    expect distance.parse(cells[2]) == row.from
    expect (distance.parse(cells[3]) else row.from) == row.to
    expect (distance.parse(cells[4]) else 0) == row.length
    expect cells[5] == clocks_text(row.clocks)
  }
}

test "the report's totals add up to the tunnel, and agree with its rows" (one: Trip, other: Trip) {
  aligned = align(tunnel_after([one, other]), CodeBook())
  html = report_html(aligned).text()
  var sum = 0
  for label in ["Sound", "Defective", "Unconfirmed", "Not surveyed"] {
    total = distance.parse(pieces(html, "· {label}: ", " m")[0]) else panic("a total is in metres")
    sum += total
    if label == "Defective" { continue }
    expect total
      == schedule.rows(aligned).filter(row => row.finding == label).sum(row => row.length)
  }

  expect sum == 10_000
}
