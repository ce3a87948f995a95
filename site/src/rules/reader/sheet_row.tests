import ../log { read }
import ./one_line { Line, only_line }

table Heading | text: Str {
  distance    | "Distance"
  code        | "Code"
  mark        | "CD"
  remarks     | "Remarks"
  unknown     | "Photo"
}

table Filling | prefix: Str {
  number      | ""
  start       | "S"
  finish      | "F"
  word        | "x"
}

data Sheet { columns: List<(Heading, Filling)> } where columns.size <= 4

test "whatever its columns, a row is read with no cell lost unless two of its cells are rivals" (
  sheet: Sheet,
) {
  // Each cell has a number of its own, by which it's found again.
  var titles = "m,code", row = "5,CL"
  for i, (heading, filling) in sheet.columns {
    titles.add(",{heading.text}")
    row.add(",{filling.prefix}{i + 21}")
  }

  titled = sheet.columns.filter(it => it.0 == :mark)
  untitled = sheet.columns.count(it => it.0 == :unknown and it.1 is :start | :finish)
  is_clear = if titled.is_empty() { untitled <= 1 } else { titled is [(_, :start | :finish)] }
  has_rival = sheet.columns.any(it => it is (:code, _) | (:distance, :number))
  log = read("{titles}\n{row}")
  expect log.bad_lines.is_empty() == (is_clear and not has_rival)
  for entry in log.entries {
    kept = "{entry.mark.text()} {entry.remark.text()}"
    for i in 0..sheet.columns.size { expect kept.contains("{i + 21}") }
  }
}

test "a row with two marks is refused, since either could be the real one" {
  log = read("m,code,{each("Run on,Photo", "CD,Mark")}\n20,CU,S1,F12")
  expect log.entries == [] and log.bad_lines.map(bad => bad.line) == [2]
}

test "a cell under a second title for the reading goes in the remark, if it's no distance" {
  expect only_line("Distance,Code,Counter,Remarks\n20,DE,0:12:30,start of silt")
    == Line { cable: 2000, code: "DE", mark: :start(0), remark: "start of silt, 0:12:30" }
}

table Rival | title: Str  | is_code: Bool {
  distance  | "Distance"  | false
  counter   | "Counter"   | false
  metres    | "Cable (m)" | false
  end       | "To (m)"    | false
  tight_end | "TO(M)"     | false
  code      | "Code"      | true
  defect    | "Defect"    | true
}

// The first three say the same as 20,CL.
table Saying | distance: Str | code: Str {
  nothing    | ""            | ""
  same       | "20"          | "CL"
  respelled  | "20.00"       | "cl"
  less       | "19.99"       | "JN"
  more       | "45"          | "ZZ"
}

data Rivals { before: List<(Rival, Saying)>, after: List<(Rival, Saying)> }
  where before.size <= 2 and after.size <= 2

test "whatever its columns, a row is read just when its distances agree and its codes do" (
  rivals: Rivals,
) {
  columns =
    rivals.before + [(Rival.distance, Saying.same), (Rival.code, Saying.same)] + rivals.after
  titles = columns.map(it => "{it.0.title}")
  cells =
    columns.map(((rival, saying)) => "{if rival.is_code { saying.code } else { saying.distance }}")
  log = read("{titles.join(",")}\n{cells.join(",")}")
  if columns.any(it => it.1 is :less | :more) {
    expect log.entries == [] and log.bad_lines.size == 1
  } else {
    expect log.entries.map(entry => (entry.cable, entry.code)) == [(2000, "CL")]
  }
}

test "a row with two distances or two codes is refused, and says what to do" {
  log = read(
    each(
      "Distance,To (m),Code\n20,45,DES",
      "Distance,To (m),Code\n20,45.3333,DES",
      "Counter,Distance,Code\n22,20,CL",
      "Distance,Code,Code\n20,JN,CL",
    )
  )
  expect log.entries == [] and log.bad_lines.map(bad => bad.line) == [2]
  advice = log.bad_lines[0].mistake.advice
  expect advice.contains("Retitle a column")
    and advice.contains("A long defect takes a start line and a finish line.")
}

test "an end distance that's empty or the same leaves a defect at one spot" {
  line = only_line("Distance,To (m),Code\n20,{each("", "20", "20.0 m", "20.0000", "n/a")},DES")
  expect (line.cable, line.code, line.mark) == (2000, "DES", :single)
}
