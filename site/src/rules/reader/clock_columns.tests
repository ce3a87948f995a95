// Which of a sheet's columns give the clock position, and where their other cells go.
import ../answers { defects_in }
import ../distance { Distance }
import ../fixtures { run_from }
import ./one_line { Line, clock_and_remark, only_line }

test "hours under At and To are mirrored, and other cells are remarks" {
  run = run_from(:last, [
    "Distance,Code,At,To,Grade", "0,ST,,,", "10,CL,3,,2", "40,CC,1,4,", "70,RF,joint,,",
    "100,FH,,,",
  ])
  expect defects_in([run]) == [
    (3000, 3000, "", "As seen from B: At: joint"),
    (6000, 6000, "8 to 11", ""),
    (9000, 9000, "9", "As seen from B: Grade: 2"),
  ]
}

test "To is a remark unless it comes directly after a clock column" {
  run = run_from(:last, [
    "Distance,Code,Clock position,Remarks,To",
    "0,ST,,,",
    "10,CL,3,wet,4",
    "100,FH,,,",
  ])
  expect defects_in([run]) == [(9000, 9000, "9", "As seen from B: wet, To: 4")]
}

test "a column that isn't known goes in the remark, even if it looks like an hour" {
  expect only_line("m,code,Grade\n5,CL,3") == Line { cable: 500, code: "CL", remark: "Grade: 3" }
}

test "a cell under At or To that can't be part of the position goes in the remark" {
  expect clock_and_remark("m,code,At,To\n5,CL,3,13") == ("3", "To: 13")
  expect clock_and_remark("m,code,At,To\n5,CL,joint,4") == ("4", "At: joint")
  expect clock_and_remark("m,code,At,To\n5,CL,3,4-5") == ("3", "To: 4-5")
  expect clock_and_remark("m,code,Clock,To\n5,CL,10-2,4") == ("10 to 2", "To: 4")
  expect clock_and_remark("m,code,At,To,Clock\n5,CL,1,4,9") == ("9", "At: 1, To: 4")
  expect clock_and_remark("m,code,Clock,To,Clock to\n5,CL,1,4,5") == ("1 to 5", "To: 4")
  expect clock_and_remark("m,code,Clock position,At\n5,CL,3,9") == ("3", "At: 9")
}

test "columns of metres aren't taken for hours" {
  expect clock_and_remark("m,code,At (m),To\n5,CL,5,7") == ("", "At (m): 5, To: 7")
  expect clock_and_remark("m,code,Clock,To (m)\n5,CL,3,5") == ("3", "To (m): 5")
}

table Title | text: Str {
  at        | "At"
  at_from   | "At/From"
  position  | "Clock position"
  to        | "To"
  grade     | "Grade"
}

table Cell  | text: Str {
  empty     | ""
  hour      | "3"
  arc       | "10-2"
  too_large | "15"
  word      | "joint"
}

test "whatever is under At, To and their like, the line reads and no cell is lost" (
  before: List<(Title, Cell)>,
  after: List<(Title, Cell)>,
) {
  (known, hour) = (each("Clock", "Clock to"), each("", "7"))
  titles = before.map(it => "{it.0.text}") + ["{known}"] + after.map(it => "{it.0.text}")
  cells = before.map(it => "{it.1.text}") + ["{hour}"] + after.map(it => "{it.1.text}")
  (position, remark) = clock_and_remark("m,code,{titles.join(",")}\n5,CL,{cells.join(",")}")
  in_position: List<Text> = match position {
    "10 to 2" => ["10-2"]
    "all round" => ["3", "3"]
    else => position.split_text(" to ").list().map(it => "{it}")
  }

  in_remark = remark.split(',').list().map(part => "{part.cut_last(' ').1 else ""}")
  expect (in_position + in_remark).filter(it => it != "").sorted()
    == cells.filter(it => it != "").sorted()
  expect position.contains(hour)
}
