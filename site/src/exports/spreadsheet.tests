import ../rules/alignment { align }
import ../rules/codes { CodeBook }
import ../rules/fixtures { Trip, both_slipped, tie_of, tied, tunnel_after }

test "the spreadsheet reads back as the schedule, row for row" (one: Trip, other: Trip) {
  alignment = align(tunnel_after([one, other]), CodeBook())
  written = csv.rows(schedule_csv(alignment), ',')[1..].filter(cells => not cells[3].is_empty())
  scheduled = schedule.rows(alignment)
  expect written.size == scheduled.size
  for i, row in scheduled {
    expect written[i][1] == row.reference and written[i][2] == row.finding
    expect written[i][3..6].filter_map(cell => distance.parse(cell))
      == [row.from, row.to, row.length]
    expect written[i][6] == clocks_text(row.clocks)
  }
}

test "the ties follow the runs, in their order along the tunnel" {
  tunnel = tied(both_slipped, [tie_of(4590, 5610, runs: (2, 1)), tie_of(5100, 5100)])
  written = csv.rows(schedule_csv(align(tunnel, CodeBook())), ',')
  last = written[written.size - 4..]
  expect last.map(cells => cells[2]) == ["Run 1", "Run 2", "Tie", "Tie"]
  expect last[2][8].contains("The spot is 50.00 m")
  expect last[3][8].starts_with(
    "Run 1 at 56.10 m and Run 2 at 45.90 m of cable are tied. The spot is 55.00 m"
  )
}
