// A tunnel's schedule as CSV.
import csv
import ../rules/alignment { Alignment }
import ../rules/distance { metres }
import ../rules/queries/queries { list_queries }
import ../rules/schedule { clocks_text }
import ../rules/tie_text { describe_ties }

pub fn schedule_csv(alignment: Alignment) -> Text {
  tunnel = alignment.tunnel
  var sheet = csv.Writer.for_people(',')
  sheet.write_row([
    "Tunnel", "Ref", "Finding", "From (m from {tunnel.first_shaft})", "To (m)", "Length (m)",
    "Clock (facing {tunnel.last_shaft})", "As logged", "Notes",
  ])

  for row in schedule.rows(alignment) {
    sheet.write_row([
      tunnel.name, row.reference, row.finding, metres(row.from), metres(row.to), metres(row.length),
      clocks_text(row.clocks), row.source, row.notes,
    ])
  }

  // The file travels without the page, so it has to say where it came from and what's in doubt.
  runs =
    alignment.runs.map(aligned_run => (aligned_run.title(), tunnel.describe_run(aligned_run.run)))
  ties = describe_ties(alignment, metres).map(text => (Text("Tie"), text))
  queries = list_queries(alignment).map(query => (Text("Query"), query.text))
  for (heading, note) in runs + ties + queries {
    sheet.write_row([tunnel.name, "", heading, "", "", "", "", "", note])
  }

  // Excel needs this mark to read the file as UTF-8.
  "\u{feff}{sheet.take_text()}"
}
