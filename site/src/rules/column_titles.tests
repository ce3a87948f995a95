// An unknown column reads the same whatever its title. These tests log one run from A, and read the
// schedule and the queries back.
import ./alignment { Alignment, align }
import ./codes { CodeBook }
import ./fixtures { run_from, tunnel_with }
import ./queries { list_queries }
import ./schedule

fn aligned_with(lines: [Str]) -> Alignment {
  align(tunnel_with([run_from(:first, lines)]), CodeBook())
}

fn places(lines: [Str]) -> List<(Int, Int, Text)> {
  rows = schedule.rows(aligned_with(lines)).filter(row => not row.finding.starts_with("Survey"))
  rows.map(row => (row.from, row.to, "{row.reference} {row.finding}".trim()))
}

fn queries_for(lines: [Str]) -> List<Text> {
  list_queries(aligned_with(lines)).map(query => query.text)
}

test "a defect with a cell under End (m) stays at its reading, and its notes show the title" {
  title = each("End (m)", "Bend")
  lines = ["Distance,{title},Code", "0,,ST", "20,60,DES", "100,,FH"]
  expect places(lines) == [(0, 2000, "Sound"), (2000, 2000, "D1 Deposits"), (2000, 10_000, "Sound")]
  expect schedule.rows(aligned_with(lines))[1].notes == "{title}: 60"
}

test "Start time doesn't start a defect" {
  expect places(["Distance,Code,Start time", "0,ST,09:00", "20,CL,09:12", "100,FH,09:40"])
    == [(0, 2000, "Sound"), (2000, 2000, "D1 Crack"), (2000, 10_000, "Sound")]
}

const timed_sheet = [
  "Distance,Code,CD,End time",
  "0,ST,,09:00",
  "20,DES,S,09:10",
  "30,DES,,09:15",
  "100,FH,,09:40",
]

test "End time doesn't finish a defect" {
  expect places(timed_sheet)
    == [(0, 2000, "Sound"), (2000, 10_000, "D1 Deposits"), (3000, 3000, "D2 Deposits")]
  expect queries_for(timed_sheet)
    .has("Run 1: DES on line 3 has no finish, so it's taken to the end of the run.")
}

table Word | text: Str {
  start    | "Start"
  begins   | "begins"
  finish   | "FINISH"
  end      | "End"
  s        | "S"
  s1       | "S1"
  f        | "f"
  f1       | "F1"
  time     | "time"
  bend     | "Bend"
}

table Dressing | pattern: Str {
  alone        | "WORD"
  first        | "WORD (m)"
  last         | "Pipe WORD"
  bracketed    | "Length (WORD)"
  listed       | "Photo, WORD"
  hyphenated   | "WORD-point"
}

table Code | text: Str {
  deposits | "DES"
  lost     | "CU"
  junction | "JN"
  unmapped | "ZZ"
}

table Cell | text: Str {
  empty    | ""
  number   | "60"
  start    | "S1"
  finish   | "F1"
  opening  | "start of silt"
  closing  | "end of silt"
  buried   | "wet, F1"
}

data Title { word: Word, dressing: Dressing }
data Row { code: Code, first: Cell, remark: Cell, last: Cell }

// A column of remarks, between two unknown ones.
data Sheet { first: Title, last: Title, has_mark_column: Bool, rows: List<Row> }
  where rows.size <= 5

fn Title.text(self) -> Text { @dressing.pattern.replace("WORD", @word.text) }

fn Sheet.lines(self, first: Str, last: Str) -> List<Text> {
  var lines: List<Text> = [
    "Distance;Code;{first};Remarks;{last}{if @has_mark_column { ";CD" } else { "" }}",
    "0;ST",
  ]
  for i, row in @rows {
    lines.push("{10 * (i + 1)};{row.code.text};{row.first.text};{row.remark.text};{row.last.text}")
  }

  lines + ["100;FH"]
}

test "a title never changes where a finding is, or which pipe is sound" (sheet: Sheet) {
  titled = sheet.lines(sheet.first.text(), sheet.last.text())
  plain = sheet.lines("Photo", "Grade")
  expect places([titled.join("\n")]) == places([plain.join("\n")])
}
