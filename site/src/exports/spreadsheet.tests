import ../rules/alignment { align }
import ../rules/codes { CodeBook }
import ../rules/fixtures { Trip, tunnel_after }

test "the spreadsheet reads back as the schedule, row for row" (one: Trip, other: Trip) {
  aligned = align(tunnel_after([one, other]), CodeBook())
  written = csv.rows(schedule_csv(aligned), ',')[1..].filter(cells => not cells[3].is_empty())
  scheduled = schedule.rows(aligned)
  expect written.size == scheduled.size
  for i, row in scheduled {
    expect written[i][1] == row.reference and written[i][2] == row.finding
    expect written[i][3..6].filter_map(cell => distance.parse(cell))
      == [row.from, row.to, row.length]
    expect written[i][6] == clocks_text(row.clocks)
  }
}
