// Which words of a line are its mark. mark_layouts.tests tries each of them in every layout.
import ../answers { defects_in, is_settled, queries_for, schedule_of }
import ../distance { Distance }
import ../fixtures { run_from }
import ./one_line { Line, only_line }

test "a start or a finish may be given in words" {
  expect only_line("5 DE start") == Line { cable: 500, code: "DE", mark: :start(0) }
  expect only_line(each("5 DE end of silt", "5,DE,end of silt"))
    == Line { cable: 500, code: "DE", mark: :finish(0, :guess), remark: "end of silt" }
}

test "a start and a finish are joined though a size or a remark comes before them" {
  lines: List<Str> = each(
    ["30 DES 5 7 S1 silt", "40 DES 5 7 F1 silt"],
    ["30 DES 5 7 start of silt", "40 DES 5 7 end of silt"],
    ["30 DES 5-7 10% S1", "40 DES 5-7 10% F1"],
    ["m,code,Remarks,Grade", "30,DES,S1,3", "40,DES,F1,3"],
  )
  expect defects_in([run_from(:first, lines)]).map(it => (it.0, it.1)) == [(3000, 4000)]
}

test "a shaft keeps a name that looks like a mark" {
  runs = [run_from(:first, ["0 ST", "40 CL by shaft S4", "100 MH S4"])]
  expect schedule_of(runs).map(row => (row.from, row.to, row.finding, row.notes)) == [
    (0, 4000, "Sound", ""), (4000, 4000, "Crack", "by shaft S4"), (4000, 10_000, "Sound", ""),
    (10_000, 10_000, "Shaft", "S4"),
  ]
  expect queries_for(runs).map(text => text.first_bytes(27)) == ["Run 1: the remark in line 2"]
}

test "marks in an unknown column join a defect, and stay in a shaft's notes" {
  run = run_from(:last, [
    "Distance,Code,Name,Remarks", "0,ST,,", "20,DES,S1,wet", "60,DES,F1,dry", "100,MH,S4,north",
  ])
  logged = schedule_of([run]).filter(row => row.run_number is not none)
  expect logged.map(row => (row.reference, row.finding, row.from, row.to, row.notes)) == [
    ("", "Shaft", 0, 0, "As seen from B: Name: S4, north"),
    ("D1", "Deposits", 4000, 8000, "As seen from B: wet; dry"),
  ]
  expect is_settled([run])
}
