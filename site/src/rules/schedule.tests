import ./alignment { align }
import ./answers { defects_in, is_settled, queries_for, references, schedule_of }
import ./codes { CodeBook }
import ./fixtures { run_from, tunnel_with }
import ./project { End, Pin, Run, Tunnel }

test "a reversed, stretched run is scheduled from the first shaft" {
  // The bend is 40 m from B, and was met at 38 m of cable.
  pin = Pin { cable: 3800, anchor: :landmark("bend") }
  run = run_from(:last, ["0 ST", "9.5 CL 3 S1 fine", "19 CL 4 F1 wide", "38 LC", "41 SA"], [pin])
  all = schedule_of([run])
  expect all.map(row => (row.from, row.to, row.finding)) == [
    (0, 5700, "Not surveyed"), (5700, 5700, "Survey abandoned"), (5700, 8000, "Sound"),
    (6000, 6000, "Other landmark"), (8000, 9000, "Crack"), (9000, 10_000, "Sound"),
  ]
  expect clocks_text(all[4].clocks) == "8, then 9"
  expect all[4].source == "Run 1: CL at 9.50 to 19.00 m"
    and all[4].notes == "As seen from B: fine; wide"
}

test "a defect that's seen from both ends gets one reference" {
  ahead = run_from(:first, ["40 CL 3"])
  expect references([ahead, run_from(:last, [each("59.5 CL 9", "60.5 CC 8-10", "60 CL")])])
    == [1, 1]
  expect references([ahead, run_from(:last, [each("59.49 CL 9", "60 CL 3", "60 IR 9")])]) == [1, 2]
  expect references([ahead, run_from(:last, ["50 CL S", "60 CL F"])]) == [1, 2]
}

test "two defects in one run are never counted as one" {
  expect references([run_from(:first, ["40 CL", "40.2 CL"]), run_from(:last, ["59.9 CL"])])
    == [1, 1, 2]
}

test "an arc that's given as two hours is mirrored whole" {
  gap = each("\t", ",", ";", " ")
  run = run_from(:last, ["0{gap}ST", "40{gap}CC{gap}01{gap}04", "100{gap}FH"])
  expect defects_in([run]) == [(6000, 6000, "8 to 11", "")]
}

test "an arc of two hours that's logged from both ends is one defect" {
  runs = [
    run_from(:first, ["0 ST", "40 CC 10 02", "100 FH"]),
    run_from(:last, ["0 ST", "60 CC 10 02", "100 FH"]),
  ]
  expect references(runs) == [1, 1]
  expect defects_in(runs) == [(4000, 4000, "10 to 2", ""), (4000, 4000, "10 to 2", "")]
}

test "two typed hours keep their marks, and a size or a count isn't an hour" {
  run = run_from(:first, [
    "0 ST", "10 CL 3 2 mm wide", "20 CL 3 2 cracks", "30 DES 5 7 S1", "40 DES 5 7 F1",
    "50 CL 03 10 mm wide", "60 CC 12 12", "100 FH",
  ])
  expect defects_in([run]) == [
    (1000, 1000, "3", "2 mm wide"), (2000, 2000, "3", "2 cracks"), (3000, 4000, "5 to 7", ""),
    (5000, 5000, "3", "10 mm wide"), (6000, 6000, "all round", ""),
  ]
}

test "a size keeps its number, though punctuation or a separator comes with its unit" {
  run = run_from(:last, [
    "0 ST", "20 CL 5 mm.", "30 CL 5 mm; wet", "35 DES 10 %.", "40,CL,5,mm", "50 CL 3 5 mm.",
    "100 FH",
  ])
  expect defects_in([run]) == [
    (5000, 5000, "9", "As seen from B: 5 mm."),
    (6000, 6000, "", "As seen from B: 5, mm"),
    (6500, 6500, "", "As seen from B: 10 %."),
    (7000, 7000, "", "As seen from B: 5 mm; wet"),
    (8000, 8000, "", "As seen from B: 5 mm."),
  ]
}

test "a start and a finish are joined though a size or a remark comes before them" {
  lines: List<Str> = each(
    ["30 DES 5 7 S1 silt", "40 DES 5 7 F1 silt"],
    ["30 DES 5 7 start of silt", "40 DES 5 7 end of silt"],
    ["30 DES 5-7 10% S1", "40 DES 5-7 10% F1"],
    ["m,code,Remarks,Grade", "30,DES,S1,3", "40,DES,F1,3"],
  )
  expect defects_in([run_from(:first, lines)]).map(it => (it.0, it.1)) == [(3000, 4000)]
}

test "a shaft keeps a name that looks like a mark" {
  runs = [run_from(:first, ["0 ST", "40 CL by shaft S4", "100 MH S4"])]
  expect schedule_of(runs).map(row => (row.from, row.to, row.finding, row.notes)) == [
    (0, 4000, "Sound", ""), (4000, 4000, "Crack", "by shaft S4"), (4000, 10_000, "Sound", ""),
    (10_000, 10_000, "Shaft", "S4"),
  ]
  expect queries_for(runs).map(text => text.first_bytes(27)) == ["Run 1: the remark in line 2"]
}

test "a reversed run's remark says which way it was seen" {
  lines = ["0 ST", "20 CL at 3", "50 RF 3", "100 MH"]
  expect defects_in([run_from(:last, lines)])
    == [(5000, 5000, "9", ""), (8000, 8000, "", "As seen from B: at 3")]
  expect defects_in([run_from(:first, lines)]) == [(2000, 2000, "", "at 3"), (5000, 5000, "3", "")]
}

test "hours under At and To are mirrored, and other cells are remarks" {
  run = run_from(:last, [
    "Distance,Code,At,To,Grade", "0,ST,,,", "10,CL,3,,2", "40,CC,1,4,", "70,RF,joint,,",
    "100,FH,,,",
  ])
  expect defects_in([run]) == [
    (3000, 3000, "", "As seen from B: At: joint"),
    (6000, 6000, "8 to 11", ""),
    (9000, 9000, "9", "As seen from B: Grade: 2"),
  ]
}

test "To is a remark unless it comes directly after a clock column" {
  run = run_from(:last, [
    "Distance,Code,Clock position,Remarks,To",
    "0,ST,,,",
    "10,CL,3,wet,4",
    "100,FH,,,",
  ])
  expect defects_in([run]) == [(9000, 9000, "9", "As seen from B: wet, To: 4")]
}

test "a sheet's row numbers, under #, aren't taken for metres" {
  run = run_from(:first, [
    "#,Code,Clock,Distance", "0,ST,,0", "1,CL,3,20.5", "2,XP,,61", "3,FH,,100",
  ])
  expect defects_in([run]) == [(2050, 2050, "3", "#: 1"), (6100, 6100, "", "#: 2")]
  expect is_settled([run])

  numbered = run_from(:first, ["#,Distance,Code", "1,0,ST", "2,20.5,CL", "3,100,FH"])
  expect defects_in([numbered]) == [(2050, 2050, "", "#: 2")] and is_settled([numbered])
}

test "a sheet's row that begins with # keeps its collapse, and its comments are skipped" {
  run = run_from(:first, [
    "# Distance, Code",
    "Photo,Distance,Code",
    ",0,ST",
    "#P2,20,XP",
    "# checked, all fine",
    ",100,FH",
  ])
  expect schedule_of([run]).map(row => (row.from, row.to, row.finding, row.notes))
    == [(0, 2000, "Sound", ""), (2000, 2000, "Collapse", "Photo: #P2"), (2000, 10_000, "Sound", "")]
  expect is_settled([run])
}

test "the schedule keeps a run's order, whatever its pins" (
  steps: List<u8>,
  first: u16,
  second: u16,
  from: End,
) {
  var text = "", cable = 0
  for i, step in steps {
    cable += step
    text.add("{metres(cable)} CL #{i}\n")
  }

  pins = [
    Pin { cable: first, anchor: :landmark("gully") },
    Pin { cable: second, anchor: :shaft(from.opposite) },
  ]
  cracks = schedule_of([run_from(from, [text], pins)]).filter(row => row.finding == "Crack")
  logged =
    List.filled_by(steps.size, i => "{if from == :last { "As seen from B: " } else { "" }}#{i}")
  expect cracks.map(row => row.notes) == if from == :first { logged } else { logged.reversed() }
}

test "a long defect keeps its place among readings that land on the far shaft" {
  pins: List<Pin> = each([], [Pin { cable: 10_200, anchor: :shaft(:first) }])
  run = run_from(:last, ["0 ST", "90 DES S", "101 CL", "102 DES F"], pins)
  expect schedule_of([run])[..2].map(row => "{row.reference} {row.finding}")
    == ["D1 Deposits", "D2 Crack"]
}

test "a finish with no start keeps its place among readings that land on the near shaft" {
  pins: List<Pin> = each([], [Pin { cable: 100, anchor: :shaft(:first) }])
  all = schedule_of([run_from(:first, ["0 MH", "1 CL", "5 DES F"], pins)])
  expect all.map(row => row.finding) == ["Shaft", "Deposits", "Crack", "Not surveyed"]
  expect all[1].notes == "no start logged, so taken from the beginning of its run"
}

table Marking | text: Str {
  single      | ""
  start       | "S"
  finish      | "F"
}

test "no pin changes the order of a run's rows, whether they're long or not" (
  lines: List<(u8, Marking)>,
  near: u8,
  far: u16,
  from: End,
) {
  var text = "", cable = 0
  for i, (step, marking) in lines {
    cable += step
    text.add("{metres(cable)} CL {marking.text} #{i}\n")
  }

  pins = [
    Pin { cable: near, anchor: :shaft(from) },
    Pin { cable: far, anchor: :shaft(from.opposite) },
  ]
  expect defects_in([run_from(from, [text], pins)]).map(defect => defect.3)
    == defects_in([run_from(from, [text])]).map(defect => defect.3)
}

data Jottings { from: End, lines: List<(Marking, Bool)> } where lines.size <= 6

test "a row names the far shaft once, just when it has a reversed run's own words" (
  one: Jottings,
  other: Jottings,
) {
  code = each("CL", "JN", "CU", "ZZ")
  runs = [one, other].map(jottings => {
    var text = ""
    for i, (marking, has_remark) in jottings.lines {
      text.add("{i * 10} {code} {marking.text} {if has_remark { "wet" } else { "" }}\n")
    }

    run_from(jottings.from, [text])
  })

  for row in rows(align(Tunnel { ..tunnel_with(runs), last_shaft: "Weir" }, CodeBook())) {
    is_reversed = row.run_number is some(number) and runs[number - 1].from == :last
    has_own_words = row.notes.contains("wet") or (code == "JN" and row.notes != "")
    rest = row.notes.strip_prefix("As seen from Weir: ")
    expect (rest is not none) == (is_reversed and has_own_words)
    expect not (rest else row.notes).contains("As seen")
  }
}

test "marks in an unknown column join a defect, and stay in a shaft's notes" {
  run = run_from(:last, [
    "Distance,Code,Name,Remarks", "0,ST,,", "20,DES,S1,wet", "60,DES,F1,dry", "100,MH,S4,north",
  ])
  logged = schedule_of([run]).filter(row => row.run_number is not none)
  expect logged.map(row => (row.reference, row.finding, row.from, row.to, row.notes)) == [
    ("", "Shaft", 0, 0, "As seen from B: Name: S4, north"),
    ("D1", "Deposits", 4000, 8000, "As seen from B: wet; dry"),
  ]
  expect is_settled([run])
}

test "a second header takes over, even with another separator" {
  run = run_from(:first, ["Distance,Code", "0,ST", "Photo;Distance;Code", "#P2;40;XP", ";100;FH"])
  expect schedule_of([run]).map(row => (row.from, row.to, row.finding, row.notes))
    == [(0, 4000, "Sound", ""), (4000, 4000, "Collapse", "Photo: #P2"), (4000, 10_000, "Sound", "")]
  expect is_settled([run])
}

test "with three runs, sightings that are 10 cm apart can be two defects" {
  runs = [
    run_from(:first, ["0 ST", "50 CL 3", "100 FH"]),
    run_from(:first, ["0 ST", "50.5 CL 3", "100 FH"]),
    run_from(:last, ["0 ST", "49.4 CL 9", "100 FH"]),
  ]
  expect schedule_of(runs).map(row => (row.from, row.to, row.reference, row.finding)) == [
    (0, 5000, "", "Sound"), (5000, 5000, "D1", "Crack"), (5050, 5050, "D1", "Crack"),
    (5050, 5060, "", "Sound"), (5060, 5060, "D2", "Crack"), (5060, 10_000, "", "Sound"),
  ]
}
