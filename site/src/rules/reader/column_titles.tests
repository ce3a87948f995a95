// An unknown column reads the same whatever its title. These tests log one run from A, and read the
// schedule and the queries back.
import ../answers { queries_for, schedule_of }
import ../fixtures { run_from }
import ../project { Run }

fn named_rows(runs: [Run]) -> List<(Int, Int, Text)> {
  rows = schedule_of(runs).filter(row => not row.finding.starts_with("Survey"))
  rows.map(row => (row.from, row.to, "{row.reference} {row.finding}".trim()))
}

fn about_column(title: Str) -> Text {
  "Run 1: the column titled {title} may hold a defect's extent, but its cells were taken as remarks, where only a mark such as S1 counts. If it does, give each long defect a start line and a finish line. If not, retitle it."
}

test "a defect with a cell under End (m) stays at its reading, and its notes show the title" {
  title = each("End (m)", "Bend")
  lines = ["Distance,{title},Code", "0,,ST", "20,60,DES", "100,,FH"]
  expect named_rows([run_from(:first, lines)])
    == [(0, 2000, "Sound"), (2000, 2000, "D1 Deposits"), (2000, 10_000, "Sound")]
  expect schedule_of([run_from(:first, lines)])[1].notes == "{title}: 60"
  expect queries_for([run_from(:first, lines)])
    == if title == "Bend" { [] } else { [about_column(title)] }
}

test "Start time doesn't start a defect" {
  expect named_rows([
    run_from(:first, ["Distance,Code,Start time", "0,ST,09:00", "20,CL,09:12", "100,FH,09:40"]),
  ]) == [(0, 2000, "Sound"), (2000, 2000, "D1 Crack"), (2000, 10_000, "Sound")]
}

const timed_sheet = [
  "Distance,Code,CD,End time",
  "0,ST,,09:00",
  "20,DES,S,09:10",
  "30,DES,,09:15",
  "100,FH,,09:40",
]

test "End time doesn't finish a defect" {
  expect named_rows([run_from(:first, timed_sheet)])
    == [(0, 2000, "Sound"), (2000, 10_000, "D1 Deposits"), (3000, 3000, "D2 Deposits")]
  expect queries_for([run_from(:first, timed_sheet)]) == [
    about_column("End time"),
    "Run 1: DES on line 3 has no finish, so it's taken to the end of the run.",
  ]
}

test "a column is queried just when its title has the word start, finish or end" {
  for title in [
    "END", "start", "Finish (m)", "End(m)", "Pipe end", "end_m", "Start/Finish", "End2",
  ] {
    expect queries_for([run_from(:first, ["m,Code,{title}", "0,ST", "20,CL,60"])])
      == [about_column(title)]
  }

  for title in ["Bend", "Ends", "Restart", "Finished", "Begins", "Éend", "S1", "F", ""] {
    expect queries_for([run_from(:first, ["m,Code,{title}", "0,ST", "20,CL,60"])]) == []
  }
}

test "a column is queried just when a defect or a lost view has a cell under it" {
  for (row, is_queried) in [
    ("20,CL,60", true), ("20,CU,60", true), ("20,CL,", false), ("20,JN,60", false),
    ("20,REM,60", false), ("20,ZZ,60", false), ("20,SA,60", false),
  ] {
    expect queries_for([run_from(:first, ["m,Code,End", "0,ST,0", row])]).has(about_column("End"))
      == is_queried
  }
}

test "each column has one query, even if the header is repeated" {
  header = "m,Code,Start,End"
  expect queries_for([run_from(:first, [header, "0,CL,1,2", "20,RF,3,4", header, "30,CL,5,6"])])
    == [about_column("Start"), about_column("End")]
}

test "a mark under such a title still counts" {
  lines = ["m,Code,Start/Finish", "0,DES,S1", "60,DES,F1", "100,FH"]
  expect named_rows([run_from(:first, lines)])
    == [(0, 6000, "D1 Deposits"), (6000, 10_000, "Sound")]
  expect queries_for([run_from(:first, lines)]) == [about_column("Start/Finish")]
}

table Word | text: Str {
  start    | "Start"
  begins   | "begins"
  finish   | "FINISH"
  end      | "End"
  s        | "S"
  s1       | "S1"
  f        | "f"
  f1       | "F1"
  time     | "time"
  bend     | "Bend"
}

table Dressing | pattern: Str {
  alone        | "WORD"
  first        | "WORD (m)"
  last         | "Pipe WORD"
  bracketed    | "Length (WORD)"
  listed       | "Photo, WORD"
  hyphenated   | "WORD-point"
}

table Code | text: Str {
  deposits | "DES"
  lost     | "CU"
  junction | "JN"
  unmapped | "ZZ"
}

table Cell | text: Str {
  empty    | ""
  number   | "60"
  start    | "S1"
  finish   | "F1"
  opening  | "start of silt"
  closing  | "end of silt"
  buried   | "wet, F1"
}

data Title { word: Word, dressing: Dressing }
data Row { code: Code, first: Cell, remark: Cell, last: Cell }

// A column of remarks, between two unknown ones.
data Sheet { first: Title, last: Title, has_mark_column: Bool, rows: List<Row> }
  where rows.size <= 5

fn Title.text(self) -> Text { @dressing.pattern.replace("WORD", @word.text) }

fn Sheet.lines(self, first: Str, last: Str) -> List<Text> {
  var lines: List<Text> = [
    "Distance;Code;{first};Remarks;{last}{if @has_mark_column { ";CD" } else { "" }}",
    "0;ST",
  ]
  for i, row in @rows {
    lines.push("{10 * (i + 1)};{row.code.text};{row.first.text};{row.remark.text};{row.last.text}")
  }

  lines + ["100;FH"]
}

test "a title never changes where a finding is, or which pipe is sound" (sheet: Sheet) {
  titled = [run_from(:first, [sheet.lines(sheet.first.text(), sheet.last.text()).join("\n")])]
  plain = [run_from(:first, [sheet.lines("Photo", "Grade").join("\n")])]
  expect named_rows(titled) == named_rows(plain)
  expect queries_for(titled).filter(text => not text.contains("the column titled"))
    == queries_for(plain)
}
