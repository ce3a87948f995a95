import ../answers { defects_in }
import ../clock { Hour }
import ../fixtures { run_from }
import ./one_line { Line, clock_and_remark, only_line }

test "a size isn't taken for a clock position" {
  remark = each("3 mm wide", "3 to 5 mm wide", "150 clay", "6\" pipe")
  expect only_line("5 CL {remark}") == Line { cable: 500, code: "CL", remark }
}

test "a size after an hour isn't taken for the end of an arc" {
  unit = each("mm", "MM", "mm.", "cm,", "m", "%", "inches", "percent", "degrees", "MM:", "deg)")
  expect clock_and_remark("5 CL 03 10 {unit} open") == ("3", "10 {unit} open")
  expect clock_and_remark("5;CL;03;10 {unit}") == ("3", "10 {unit}")
  expect clock_and_remark("5;CL;03;10;{unit}") == ("3", "10, {unit}")
  expect clock_and_remark("5 CL 03 10 to 12 mm") == ("3", "10 to 12 mm")
}

table Punctuation | text: Str {
  stop            | "."
  comma           | ","
  semicolon       | ";"
  colon           | ":"
  exclamation     | "!"
  question        | "?"
  bracket         | ")"
  dash            | "-"
  apostrophe      | "’"
  ellipsis        | "…"
}

type Punctuations = List<Punctuation> where it.size <= 3

test "a number with a unit after it stays in the remark, whatever ends the unit's word" (
  marks: Punctuations,
  hour: Hour,
) {
  ending = marks.map(mark => "{mark.text}").join("")
  for unit in ["mm", "cm", "m", "inch", "inches", "%"] {
    for number in ["{hour}", hour.zero_pad(2), "{hour}-12", "{hour} to 12"] {
      for (before, position) in [("", ""), ("S1 ", ""), ("03 ", "3"), ("10-2 ", "10 to 2")] {
        size = "{number} {unit}{ending}"
        expect clock_and_remark("5 CL {before}{size}") == (position, size)
        expect clock_and_remark("5 CL {before}{size} wet") == (position, "{size} wet")
        expect clock_and_remark("5\tCL\t{before}\t{number}\t{unit}{ending}")
          == (position, "{number}, {unit}{ending}")
      }
    }
  }
}

test "a comma or a semicolon ends a unit's word, with no space after it" {
  rest = each("mm,wet", "mm;wet", "%.,wet")
  expect clock_and_remark("5 CL 3 {rest}") == ("", "3 {rest}")
  expect clock_and_remark("5 CL 03 10 {rest.upper_ascii()}") == ("3", "10 {rest.upper_ascii()}")
}

test "a number is still an hour before what's no unit, or a cell that isn't just one" {
  for word in ["MM", "MM.", "ft.", "percent;", "m/h", "m.h.", "mms", "."] {
    expect clock_and_remark("5 CL 3 {word}") == ("3", word)
    expect clock_and_remark("5\tCL\t3\t{word}") == ("3", word)
  }

  expect clock_and_remark("5;CL;3;mm wide") == ("3", "mm wide")
  expect clock_and_remark("5;CL;3;mm, wet") == ("3", "mm, wet")
  expect clock_and_remark(each("5,CL,3,,mm", "m,code,Clock,Notes\n5,CL,3,mm")) == ("3", "mm")
}

test "a size keeps its number, though punctuation or a separator comes with its unit" {
  run = run_from(:last, [
    "0 ST", "20 CL 5 mm.", "30 CL 5 mm; wet", "35 DES 10 %.", "40,CL,5,mm", "50 CL 3 5 mm.",
    "100 FH",
  ])
  expect defects_in([run]) == [
    (5000, 5000, "9", "As seen from B: 5 mm."),
    (6000, 6000, "", "As seen from B: 5, mm"),
    (6500, 6500, "", "As seen from B: 10 %."),
    (7000, 7000, "", "As seen from B: 5 mm; wet"),
    (8000, 8000, "", "As seen from B: 5 mm."),
  ]
}
