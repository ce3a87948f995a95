// An unknown column reads the same whatever its title. These tests log one run from A, and read the
// schedule and the queries back.
import ./alignment { Alignment, align }
import ./codes { CodeBook }
import ./fixtures { run_from, tunnel_with }
import ./queries { list_queries }
import ./schedule

fn aligned_with(lines: [Str]) -> Alignment {
  align(tunnel_with([run_from(:first, lines)]), CodeBook())
}

fn places(lines: [Str]) -> List<(Int, Int, Text)> {
  rows = schedule.rows(aligned_with(lines)).filter(row => not row.finding.starts_with("Survey"))
  rows.map(row => (row.from, row.to, "{row.reference} {row.finding}".trim()))
}

fn queries_for(lines: [Str]) -> List<Text> {
  list_queries(aligned_with(lines)).map(query => query.text)
}

test "a defect with a cell under End (m) stays at its reading, and its notes show the title" {
  title = each("End (m)", "Bend")
  lines = ["Distance,{title},Code", "0,,ST", "20,60,DES", "100,,FH"]
  expect places(lines) == [(0, 2000, "Sound"), (2000, 2000, "D1 Deposits"), (2000, 10_000, "Sound")]
  expect schedule.rows(aligned_with(lines))[1].notes == "{title}: 60"
}

test "Start time doesn't start a defect" {
  expect places(["Distance,Code,Start time", "0,ST,09:00", "20,CL,09:12", "100,FH,09:40"])
    == [(0, 2000, "Sound"), (2000, 2000, "D1 Crack"), (2000, 10_000, "Sound")]
}

const timed_sheet = [
  "Distance,Code,CD,End time",
  "0,ST,,09:00",
  "20,DES,S,09:10",
  "30,DES,,09:15",
  "100,FH,,09:40",
]

test "End time doesn't finish a defect" {
  expect places(timed_sheet)
    == [(0, 2000, "Sound"), (2000, 10_000, "D1 Deposits"), (3000, 3000, "D2 Deposits")]
  expect queries_for(timed_sheet)
    .has("Run 1: DES on line 3 has no finish, so it's taken to the end of the run.")
}
