// A tunnel's schedule as CSV.
import csv
import ../rules/alignment { Alignment }
import ../rules/distance { metres }
import ../rules/queries { list_queries }
import ../rules/schedule { clocks_text }
import ../rules/tie_text { describe_ties }

pub fn schedule_csv(aligned: Alignment) -> Text {
  tunnel = aligned.tunnel
  var sheet = csv.Writer.for_people(',')
  sheet.write_row([
    "Tunnel", "Ref", "Finding", "From (m from {tunnel.first_shaft})", "To (m)", "Length (m)",
    "Clock (facing {tunnel.last_shaft})", "As logged", "Notes",
  ])

  for row in schedule.rows(aligned) {
    sheet.write_row([
      tunnel.name, row.reference, row.finding, metres(row.from), metres(row.to), metres(row.length),
      clocks_text(row.clocks), row.source, row.notes,
    ])
  }

  // The file travels without the page, so it has to say where it came from and what's in doubt.
  runs = aligned.runs.map(placed => (placed.title(), tunnel.describe_run(placed.run)))
  ties = describe_ties(aligned, metres).map(text => (Text("Tie"), text))
  queries = list_queries(aligned).map(query => (Text("Query"), query.text))
  for (heading, note) in runs + ties + queries {
    sheet.write_row([tunnel.name, "", heading, "", "", "", "", "", note])
  }

  // Excel needs this mark to read the file as UTF-8.
  "\u{feff}{sheet.take_text()}"
}
