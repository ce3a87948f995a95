import ../answers { defects_in, references }
import ../fixtures { run_from }
import ./one_line { clock_and_remark }

test "two typed hours before a remark are an arc only if both have two digits" {
  expect clock_and_remark("5 CL 10 02 cracks") == ("10 to 2", "cracks")
  expect clock_and_remark("5 CL 10 2 cracks") == ("10", "2 cracks")
  expect clock_and_remark("5 CL 3 10 cracks") == ("3", "10 cracks")
  expect clock_and_remark("5 CL 3 2 S1 cracks") == ("3", "2 S1 cracks")
}

test "only the first two hours are an arc, and only if they're side by side" {
  expect clock_and_remark("5,CL,1,4,7") == ("1 to 4", "7")
  expect clock_and_remark(each("5,CL,1-4,7", "5 CL 1-4 7", "5 CL 01 04 7")) == ("1 to 4", "7")
  expect clock_and_remark(each("5,CL,1,,4", "5,CL,1,S1,4", "5 CL 1, 4")) == ("1", "4")
  expect clock_and_remark(each("5,CL,01,13", "5 CL 01 13")) == ("1", "13")
}

test "an arc that's given as two hours is mirrored whole" {
  gap = each("\t", ",", ";", " ")
  run = run_from(:last, ["0{gap}ST", "40{gap}CC{gap}01{gap}04", "100{gap}FH"])
  expect defects_in([run]) == [(6000, 6000, "8 to 11", "")]
}

test "an arc of two hours that's logged from both ends is one defect" {
  runs = [
    run_from(:first, ["0 ST", "40 CC 10 02", "100 FH"]),
    run_from(:last, ["0 ST", "60 CC 10 02", "100 FH"]),
  ]
  expect references(runs) == [1, 1]
  expect defects_in(runs) == [(4000, 4000, "10 to 2", ""), (4000, 4000, "10 to 2", "")]
}

test "two typed hours keep their marks, and a size or a count isn't an hour" {
  run = run_from(:first, [
    "0 ST", "10 CL 3 2 mm wide", "20 CL 3 2 cracks", "30 DES 5 7 S1", "40 DES 5 7 F1",
    "50 CL 03 10 mm wide", "60 CC 12 12", "100 FH",
  ])
  expect defects_in([run]) == [
    (1000, 1000, "3", "2 mm wide"), (2000, 2000, "3", "2 cracks"), (3000, 4000, "5 to 7", ""),
    (5000, 5000, "3", "10 mm wide"), (6000, 6000, "all round", ""),
  ]
}
