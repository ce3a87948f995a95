import ./distance { Distance, metres }
import ./clock { ClockPosition }
import ./mark { Mark }

// What a line says, whatever its layout.
data Line {
  cable: Distance,
  code: Text,
  clock: ClockPosition? = none,
  mark: Mark = :single,
  remark: Text = "",
}

fn only_line(text: Str) -> Line {
  log = read(text)
  expect log.bad_lines == [] and log.entries.size == 1
  entry = log.entries[0]
  Line {
    cable: entry.cable,
    code: entry.code,
    clock: entry.clock,
    mark: entry.mark,
    remark: entry.remark.text(),
  }
}

test "the same entry is read from every layout" {
  text = each(
    "12.4 CL 10-2 S1 open, wet",
    "12,4 m cl s01 10 to 2 o'clock, open, wet",
    "12.4\tCL\t\tS1\t1002\topen, wet",
    "12.4,CL,10-2,S1,\"open, wet\"",
    "12,4;CL;S1;10-2;open, wet\r\n;;;;\r\n",
    "# Tuesday\n\nCode,Distance (m),Clock to,Clock from,CD,Remarks\nCL,12.4,2,10,S01,open, wet",
    "Notes\tDist\tCode\tClock\tRun on\nopen, wet\t12.4\tCL\t10-2\tS1",
  )
  expect only_line(text)
    == Line { cable: 1240, code: "CL", clock: :arc(10, 2), mark: :start(1), remark: "open, wet" }
}

test "a size isn't taken for a clock position" {
  remark = each("3 mm wide", "3 to 5 mm wide", "150 clay", "6\" pipe")
  expect only_line("5 CL {remark}") == Line { cable: 500, code: "CL", remark }
}

fn clock_and_remark(text: Str) -> (Text, Text) {
  line = only_line(text)
  (line.clock.map(position => position.text()) else "", line.remark)
}

test "a size after an hour isn't taken for the end of an arc" {
  unit = each("mm", "MM", "mm.", "cm,", "m", "%", "inches", "percent", "degrees", "MM:", "deg)")
  expect clock_and_remark("5 CL 03 10 {unit} open") == ("3", "10 {unit} open")
  expect clock_and_remark("5;CL;03;10 {unit}") == ("3", "10 {unit}")
  expect clock_and_remark("5;CL;03;10;{unit}") == ("3", "10, {unit}")
  expect clock_and_remark("5 CL 03 10 to 12 mm") == ("3", "10 to 12 mm")
}

table Punctuation | text: Str {
  stop            | "."
  comma           | ","
  semicolon       | ";"
  colon           | ":"
  exclamation     | "!"
  question        | "?"
  bracket         | ")"
  dash            | "-"
  apostrophe      | "’"
  ellipsis        | "…"
}

type Punctuations = List<Punctuation> where it.size <= 3

test "a number with a unit after it stays in the remark, whatever ends the unit's word" (
  marks: Punctuations,
  hour: clock.Hour,
) {
  ending = marks.map(mark => "{mark.text}").join("")
  for unit in ["mm", "cm", "m", "inch", "inches", "%"] {
    for number in ["{hour}", hour.zero_pad(2), "{hour}-12", "{hour} to 12"] {
      for (before, position) in [("", ""), ("S1 ", ""), ("03 ", "3"), ("10-2 ", "10 to 2")] {
        size = "{number} {unit}{ending}"
        expect clock_and_remark("5 CL {before}{size}") == (position, size)
        expect clock_and_remark("5 CL {before}{size} wet") == (position, "{size} wet")
        expect clock_and_remark("5\tCL\t{before}\t{number}\t{unit}{ending}")
          == (position, "{number}, {unit}{ending}")
      }
    }
  }
}

test "a comma or a semicolon ends a unit's word, with no space after it" {
  rest = each("mm,wet", "mm;wet", "%.,wet")
  expect clock_and_remark("5 CL 3 {rest}") == ("", "3 {rest}")
  expect clock_and_remark("5 CL 03 10 {rest.upper_ascii()}") == ("3", "10 {rest.upper_ascii()}")
}

test "a number is still an hour before what's no unit, or a cell that isn't just one" {
  for word in ["MM", "MM.", "ft.", "percent;", "m/h", "m.h.", "mms", "."] {
    expect clock_and_remark("5 CL 3 {word}") == ("3", word)
    expect clock_and_remark("5\tCL\t3\t{word}") == ("3", word)
  }

  expect clock_and_remark("5;CL;3;mm wide") == ("3", "mm wide")
  expect clock_and_remark("5;CL;3;mm, wet") == ("3", "mm, wet")
  expect clock_and_remark(each("5,CL,3,,mm", "m,code,Clock,Notes\n5,CL,3,mm")) == ("3", "mm")
}

test "two typed hours before a remark are an arc only if both have two digits" {
  expect clock_and_remark("5 CL 10 02 cracks") == ("10 to 2", "cracks")
  expect clock_and_remark("5 CL 10 2 cracks") == ("10", "2 cracks")
  expect clock_and_remark("5 CL 3 10 cracks") == ("3", "10 cracks")
  expect clock_and_remark("5 CL 3 2 S1 cracks") == ("3", "2 S1 cracks")
}

test "only the first two hours are an arc, and only if they're side by side" {
  expect clock_and_remark("5,CL,1,4,7") == ("1 to 4", "7")
  expect clock_and_remark(each("5,CL,1-4,7", "5 CL 1-4 7", "5 CL 01 04 7")) == ("1 to 4", "7")
  expect clock_and_remark(each("5,CL,1,,4", "5,CL,1,S1,4", "5 CL 1, 4")) == ("1", "4")
  expect clock_and_remark(each("5,CL,01,13", "5 CL 01 13")) == ("1", "13")
}

test "a column that isn't known goes in the remark, even if it looks like an hour" {
  expect only_line("m,code,Grade\n5,CL,3") == Line { cable: 500, code: "CL", remark: "Grade: 3" }
}

test "a cell under At or To that can't be part of the position goes in the remark" {
  expect clock_and_remark("m,code,At,To\n5,CL,3,13") == ("3", "To: 13")
  expect clock_and_remark("m,code,At,To\n5,CL,joint,4") == ("4", "At: joint")
  expect clock_and_remark("m,code,At,To\n5,CL,3,4-5") == ("3", "To: 4-5")
  expect clock_and_remark("m,code,Clock,To\n5,CL,10-2,4") == ("10 to 2", "To: 4")
  expect clock_and_remark("m,code,At,To,Clock\n5,CL,1,4,9") == ("9", "At: 1, To: 4")
  expect clock_and_remark("m,code,Clock,To,Clock to\n5,CL,1,4,5") == ("1 to 5", "To: 4")
  expect clock_and_remark("m,code,Clock position,At\n5,CL,3,9") == ("3", "At: 9")
}

test "columns of metres aren't taken for hours" {
  expect clock_and_remark("m,code,At (m),To\n5,CL,5,7") == ("", "At (m): 5, To: 7")
  expect clock_and_remark("m,code,Clock,To (m)\n5,CL,3,5") == ("3", "To (m): 5")
}

table Title | text: Str {
  at        | "At"
  at_from   | "At/From"
  position  | "Clock position"
  to        | "To"
  grade     | "Grade"
}

table Cell  | text: Str {
  empty     | ""
  hour      | "3"
  arc       | "10-2"
  too_large | "15"
  word      | "joint"
}

test "whatever is under At, To and their like, the line reads and no cell is lost" (
  before: List<(Title, Cell)>,
  after: List<(Title, Cell)>,
) {
  (known, hour) = (each("Clock", "Clock to"), each("", "7"))
  titles = before.map(it => "{it.0.text}") + ["{known}"] + after.map(it => "{it.0.text}")
  cells = before.map(it => "{it.1.text}") + ["{hour}"] + after.map(it => "{it.1.text}")
  (position, remark) = clock_and_remark("m,code,{titles.join(",")}\n5,CL,{cells.join(",")}")
  in_position: List<Text> = match position {
    "10 to 2" => ["10-2"]
    "all round" => ["3", "3"]
    else => position.split_text(" to ").list().map(it => "{it}")
  }

  in_remark = remark.split(',').list().map(part => "{part.cut_last(' ').1 else ""}")
  expect (in_position + in_remark).filter(it => it != "").sorted()
    == cells.filter(it => it != "").sorted()
  expect position.contains(hour)
}

table Heading | text: Str {
  distance    | "Distance"
  code        | "Code"
  mark        | "CD"
  remarks     | "Remarks"
  unknown     | "Photo"
}

table Filling | prefix: Str {
  number      | ""
  start       | "S"
  finish      | "F"
  word        | "x"
}

data Sheet { columns: List<(Heading, Filling)> } where columns.size <= 4

test "whatever its columns, a row is read with no cell lost unless two of its cells are rivals" (
  sheet: Sheet,
) {
  // Each cell has a number of its own, by which it's found again.
  var titles = "m,code", row = "5,CL"
  for i, (heading, filling) in sheet.columns {
    titles.add(",{heading.text}")
    row.add(",{filling.prefix}{i + 21}")
  }

  titled = sheet.columns.filter(it => it.0 == :mark)
  untitled = sheet.columns.count(it => it.0 == :unknown and it.1 is :start | :finish)
  is_clear = if titled.is_empty() { untitled <= 1 } else { titled is [(_, :start | :finish)] }
  has_rival = sheet.columns.any(it => it is (:code, _) | (:distance, :number))
  log = read("{titles}\n{row}")
  expect log.bad_lines.is_empty() == (is_clear and not has_rival)
  for entry in log.entries {
    kept = "{entry.mark.text()} {entry.remark.text()}"
    for i in 0..sheet.columns.size { expect kept.contains("{i + 21}") }
  }
}

test "a row with two marks is refused, since either could be the real one" {
  log = read("m,code,{each("Run on,Photo", "CD,Mark")}\n20,CU,S1,F12")
  expect log.entries == [] and log.bad_lines.map(bad => bad.line) == [2]
}

test "a cell under a second title for the reading goes in the remark, if it's no distance" {
  expect only_line("Distance,Code,Counter,Remarks\n20,DE,0:12:30,start of silt")
    == Line { cable: 2000, code: "DE", mark: :start(0), remark: "start of silt, 0:12:30" }
}

table Rival | title: Str  | is_code: Bool {
  distance  | "Distance"  | false
  counter   | "Counter"   | false
  metres    | "Cable (m)" | false
  end       | "To (m)"    | false
  tight_end | "TO(M)"     | false
  code      | "Code"      | true
  defect    | "Defect"    | true
}

// The first three say the same as 20,CL.
table Saying | distance: Str | code: Str {
  nothing    | ""            | ""
  same       | "20"          | "CL"
  respelled  | "20.00"       | "cl"
  less       | "19.99"       | "JN"
  more       | "45"          | "ZZ"
}

data Rivals { before: List<(Rival, Saying)>, after: List<(Rival, Saying)> }
  where before.size <= 2 and after.size <= 2

test "whatever its columns, a row is read just when its distances agree and its codes do" (
  rivals: Rivals,
) {
  columns =
    rivals.before + [(Rival.distance, Saying.same), (Rival.code, Saying.same)] + rivals.after
  titles = columns.map(it => "{it.0.title}")
  cells =
    columns.map(((rival, saying)) => "{if rival.is_code { saying.code } else { saying.distance }}")
  log = read("{titles.join(",")}\n{cells.join(",")}")
  if columns.any(it => it.1 is :less | :more) {
    expect log.entries == [] and log.bad_lines.size == 1
  } else {
    expect log.entries.map(entry => (entry.cable, entry.code)) == [(2000, "CL")]
  }
}

test "a row with two distances or two codes is refused, and says what to do" {
  log = read(
    each(
      "Distance,To (m),Code\n20,45,DES",
      "Distance,To (m),Code\n20,45.3333,DES",
      "Counter,Distance,Code\n22,20,CL",
      "Distance,Code,Code\n20,JN,CL",
    )
  )
  expect log.entries == [] and log.bad_lines.map(bad => bad.line) == [2]
  advice = log.bad_lines[0].mistake.advice
  expect advice.contains("Retitle a column")
    and advice.contains("A long defect takes a start line and a finish line.")
}

test "an end distance that's empty or the same leaves a defect at one spot" {
  line = only_line("Distance,To (m),Code\n20,{each("", "20", "20.0 m", "20.0000", "n/a")},DES")
  expect (line.cable, line.code, line.mark) == (2000, "DES", :single)
}

test "a start or a finish may be given in words" {
  expect only_line("5 DE start") == Line { cable: 500, code: "DE", mark: :start(0) }
  expect only_line(each("5 DE end of silt", "5,DE,end of silt"))
    == Line { cable: 500, code: "DE", mark: :finish(0, :guess), remark: "end of silt" }
}

test "each bad line is reported by its number" {
  log = read(
    "0 ST\nrain\n\n4\n412 CL\n43 JN\n12,4,CL\n500,CL,\"open\nm,code,clock,cd\n600,CL,13\n601,CL,3,X"
  )
  expect log.bad_lines.map(bad => (bad.line, bad.mistake)) == [
    (2, :no_reading), (4, :no_code), (6, :goes_back), (7, :no_code), (8, :bad_quotes),
    (10, :bad_clock), (11, :bad_mark),
  ]
  expect log.entries.map(entry => entry.line) == [1, 5]
}

test "an entry whose words are column titles isn't taken for a header" {
  expect only_line("5,OBS,cable") == Line { cable: 500, code: "OBS", remark: "cable" }
}

test "a row whose reading is a spreadsheet's error isn't skipped as a comment" {
  expect read("m,code\n0,ST\n#REF!,CU\n#N/A,XP\n100,FH").bad_lines.map(bad => bad.line) == [3, 4]
}

test "whatever a spreadsheet puts in a row's first cell, the row is read or reported" {
  cell = each("#REF!", "#N/A", "#VALUE!", "#DIV/0!", "#NAME?", "#NUM!", "#WERT!", "#######")
  (header, rest) = each(("", "|XP"), ("m|code", "|XP"), ("Photo|m|code", "|20|XP"))
  separator = each("\t", ",", ";")
  log = read("{header}\n{cell}{rest}".replace("|", separator))
  expect log.entries.size + log.bad_lines.size == 1
  expect log.bad_lines.is_empty() == header.starts_with("Photo")
}

test "with no header, a row that begins with a photo's number is refused" {
  expect read("#2,20,CU\n# 20 CL")
    == CableLog { bad_lines: [BadLine { line: 1, mistake: :no_reading }] }
}

test "whatever number follows a #, the row is read or reported" (number: u16) {
  cell = "{each("", " ")}#{number}{each("", "a", " left", "!")}"
  (header, rest) = each(("", ""), ("", "|XP"), ("m|code", "|XP"), ("Photo|m|code", "|20|XP"))
  log = read("{header}\n{cell}{rest}".replace("|", each("\t", ",", ";")))
  expect log.entries.size + log.bad_lines.size == 1
  expect log.bad_lines.is_empty() == header.starts_with("Photo")
}

table Tag | text: Str {
  bare    | ""
  photo   | "P2"
  spaced  | " 2"
  words   | " see photo"
  doubled | "#"
  code    | "CL"
}

table Metres | text: Str {
  whole      | "20"
  with_unit  | "20.5 m"
  earlier    | "3"
  negative   | "-1"
  computed   | "20.3333"
  ambiguous  | "\"1,250\""
}

table Ending | text: Str {
  defect     | "XP"
  no_code    | ""
  bad_clock  | "CL|13"
  open_quote | "CL||\"wet"
}

data TaggedRows { rows: List<(Tag, Metres, Ending)> } where rows.size <= 4

// Which lines were read, at what readings, and which were refused, for what.
fn outcome(text: Str) -> (List<(Size, Distance)>, List<BadLine>) {
  log = read(text)
  (log.entries.map(entry => (entry.line, entry.cable)), log.bad_lines)
}

test "a sheet is read and refused the same, whether or not its lines begin with #" (
  sheet: TaggedRows,
) {
  header = each("Photo|m|Code|Clock", "@|m|Code|Clock", " @ |Distance (m)|Code|Clock|Notes")
  rows = sheet.rows.map(((tag, reading, ending)) => "@{tag.text}|{reading.text}|{ending.text}")
  text = "{header}\n{rows.join("\n")}".replace("|", each("\t", ",", ";"))
  expect outcome(text.replace("@", "#")) == outcome(text.replace("@", "No."))
}

test "a comment is skipped, even if it looks like a row" {
  comment =
    each("#", "# 20,CL", "# 20 CL", "# #REF!,CL", "#NOTE, wet", "#####", "#####,,", "#STOP!")
  expect read("{each("", "m,code")}\n{comment}") == CableLog {}
}

test "in a sheet, a comment is skipped unless it has metres in the reading's column" {
  comment = each(
    "#",
    "#,,",
    "# 20,XP",
    "#P2,,XP",
    "#P2,n/a,XP",
    "#P2,20 ft,XP",
    "#P2,XP,20",
    "#P2;20;XP",
    "# he said,\"stop",
    "# was,Code,Distance",
    "#No,Code,Distance",
    "#,Code,Clock",
  )
  expect outcome("Photo,Distance,Code\n{comment}\n,30,CL") == ([(3, 3000)], [])
}

test "a row that begins with # is found under any column that's titled for the reading" {
  expect outcome("Photo,Counter,Distance,Code\n#P2,,20,XP") == ([(2, 2000)], [])
  expect outcome("Photo,To (m),Distance,Code\n#P2,20,,XP") == ([], [])
  expect outcome("\t#\tCode\tDistance\n\t#P2\tXP\t20") == ([(2, 2000)], [])
}

test "a log in feet isn't read as metres" {
  expect read("Distance (ft),Code\n10,CL").bad_lines == [BadLine { line: 1, mistake: :no_reading }]
}

// The lines of a text, with plain spaces.
fn lines_in(text: Str) -> List<Text> {
  var lines: List<Text> = [""]
  for character in text.chars {
    if "\n\r\u{b}\u{c}\u{85}\u{2028}\u{2029}".contains("{character}") {
      lines.push("")
    } else {
      is_space = unicode.category(character) == :space_separator
      lines[lines.size - 1].push_char(if is_space { ' ' } else { character })
    }
  }

  lines
}

test "no line that says something is dropped" (lines: List<(Distance, Text)>, noise: Text) {
  text = lines.map(((cable, rest)) => "{metres(cable)}{rest}\n").join("") + noise
  log = read(text)
  expect log.entries.size + log.bad_lines.size
    == lines_in(text).count(line => not says_nothing(line, none))
}

test "a line is never swallowed by the one before it, however that one ends" {
  ending = each("\n", "\r\n", "\r", "\u{b}", "\u{c}", "\r\n\u{c}", "\u{85}", "\u{2028}", "\u{2029}")
  entries = read("0 ST\n20 JN{ending}30 CU S{ending}60 CU F\n100 FH").entries
  expect entries.map(entry => (entry.line, entry.cable, entry.remark.text()))
    == [(1, 0, ""), (2, 2000, ""), (3, 3000, ""), (4, 6000, ""), (5, 10_000, "")]
}

test "a log that's pasted from a word processor keeps its lines and its marks" {
  entries = read("20 JN 3 wet\u{2028}30 CU S\n40 CL 3\u{a0} S1").entries
  expect entries.map(entry => (entry.cable, entry.clock, entry.mark)) == [
    (2000, some(:arc(3, 3)), :single), (3000, none, :start(0)), (4000, some(:arc(3, 3)), :start(1)),
  ]
}

test "a log reads the same with any kind of space" {
  text = each(
    " 8.0  CL 10 to 2 S1 very fine \n \n # wet\n19 m CL 3 F1",
    "Distance (m), Code ,Clock from,CD\n8.0 , CL , 3 , S1 \n , ,",
  )
  space = each("\u{a0}", "\u{2002}", "\u{2007}", "\u{2009}", "\u{202f}", "\u{3000}")
  expect read(text).bad_lines == [] and read(text.replace(" ", space)) == read(text)
}
