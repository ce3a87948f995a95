import ./distance { Distance, metres }
import ./reader/one_line { Line, only_line }

test "the same entry is read from every layout" {
  text = each(
    "12.4 CL 10-2 S1 open, wet",
    "12,4 m cl s01 10 to 2 o'clock, open, wet",
    "12.4\tCL\t\tS1\t1002\topen, wet",
    "12.4,CL,10-2,S1,\"open, wet\"",
    "12,4;CL;S1;10-2;open, wet\r\n;;;;\r\n",
    "# Tuesday\n\nCode,Distance (m),Clock to,Clock from,CD,Remarks\nCL,12.4,2,10,S01,open, wet",
    "Notes\tDist\tCode\tClock\tRun on\nopen, wet\t12.4\tCL\t10-2\tS1",
  )
  expect only_line(text)
    == Line { cable: 1240, code: "CL", clock: :arc(10, 2), mark: :start(1), remark: "open, wet" }
}

test "each bad line is reported by its number" {
  log = read(
    "0 ST\nrain\n\n4\n412 CL\n43 JN\n12,4,CL\n500,CL,\"open\nm,code,clock,cd\n600,CL,13\n601,CL,3,X"
  )
  expect log.bad_lines.map(bad => (bad.line, bad.mistake)) == [
    (2, :no_reading), (4, :no_code), (6, :goes_back), (7, :no_code), (8, :bad_quotes),
    (10, :bad_clock), (11, :bad_mark),
  ]
  expect log.entries.map(entry => entry.line) == [1, 5]
}

// The lines of a text, with plain spaces.
fn lines_in(text: Str) -> List<Text> {
  var lines: List<Text> = [""]
  for character in text.chars {
    if "\n\r\u{b}\u{c}\u{85}\u{2028}\u{2029}".contains("{character}") {
      lines.push("")
    } else {
      is_space = unicode.category(character) == :space_separator
      lines[lines.size - 1].push_char(if is_space { ' ' } else { character })
    }
  }

  lines
}

test "no line that says something is dropped" (lines: List<(Distance, Text)>, noise: Text) {
  text = lines.map(((cable, rest)) => "{metres(cable)}{rest}\n").join("") + noise
  log = read(text)
  expect log.entries.size + log.bad_lines.size
    == lines_in(text).count(line => not says_nothing(line, none))
}

test "a line is never swallowed by the one before it, however that one ends" {
  ending = each("\n", "\r\n", "\r", "\u{b}", "\u{c}", "\r\n\u{c}", "\u{85}", "\u{2028}", "\u{2029}")
  entries = read("0 ST\n20 JN{ending}30 CU S{ending}60 CU F\n100 FH").entries
  expect entries.map(entry => (entry.line, entry.cable, entry.remark.text()))
    == [(1, 0, ""), (2, 2000, ""), (3, 3000, ""), (4, 6000, ""), (5, 10_000, "")]
}

test "a log that's pasted from a word processor keeps its lines and its marks" {
  entries = read("20 JN 3 wet\u{2028}30 CU S\n40 CL 3\u{a0} S1").entries
  expect entries.map(entry => (entry.cable, entry.clock, entry.mark)) == [
    (2000, some(:arc(3, 3)), :single), (3000, none, :start(0)), (4000, some(:arc(3, 3)), :start(1)),
  ]
}

test "a log reads the same with any kind of space" {
  text = each(
    " 8.0  CL 10 to 2 S1 very fine \n \n # wet\n19 m CL 3 F1",
    "Distance (m), Code ,Clock from,CD\n8.0 , CL , 3 , S1 \n , ,",
  )
  space = each("\u{a0}", "\u{2002}", "\u{2007}", "\u{2009}", "\u{202f}", "\u{3000}")
  expect read(text).bad_lines == [] and read(text.replace(" ", space)) == read(text)
}
