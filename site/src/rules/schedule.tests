import ./alignment { align }
import ./answers { defects_in, references, schedule_of }
import ./codes { CodeBook }
import ./fixtures { run_from, tunnel_with }
import ./project { End, Pin, Run, Tunnel }

test "a reversed, stretched run is scheduled from the first shaft" {
  // The bend is 40 m from B, and was met at 38 m of cable.
  pin = Pin { cable: 3800, anchor: :landmark("bend") }
  run = run_from(:last, ["0 ST", "9.5 CL 3 S1 fine", "19 CL 4 F1 wide", "38 LC", "41 SA"], [pin])
  all = schedule_of([run])
  expect all.map(row => (row.from, row.to, row.finding)) == [
    (0, 5700, "Not surveyed"), (5700, 5700, "Survey abandoned"), (5700, 8000, "Sound"),
    (6000, 6000, "Other landmark"), (8000, 9000, "Crack"), (9000, 10_000, "Sound"),
  ]
  expect clocks_text(all[4].clocks) == "8, then 9"
  expect all[4].source == "Run 1: CL at 9.50 to 19.00 m"
    and all[4].notes == "As seen from B: fine; wide"
}

test "a defect that's seen from both ends gets one reference" {
  ahead = run_from(:first, ["40 CL 3"])
  expect references([ahead, run_from(:last, [each("59.5 CL 9", "60.5 CC 8-10", "60 CL")])])
    == [1, 1]
  expect references([ahead, run_from(:last, [each("59.49 CL 9", "60 CL 3", "60 IR 9")])]) == [1, 2]
  expect references([ahead, run_from(:last, ["50 CL S", "60 CL F"])]) == [1, 2]
}

test "two defects in one run are never counted as one" {
  expect references([run_from(:first, ["40 CL", "40.2 CL"]), run_from(:last, ["59.9 CL"])])
    == [1, 1, 2]
}

test "a reversed run's remark says which way it was seen" {
  lines = ["0 ST", "20 CL at 3", "50 RF 3", "100 MH"]
  expect defects_in([run_from(:last, lines)])
    == [(5000, 5000, "9", ""), (8000, 8000, "", "As seen from B: at 3")]
  expect defects_in([run_from(:first, lines)]) == [(2000, 2000, "", "at 3"), (5000, 5000, "3", "")]
}

test "the schedule keeps a run's order, whatever its pins" (
  steps: List<u8>,
  first: u16,
  second: u16,
  from: End,
) {
  var text = "", cable = 0
  for i, step in steps {
    cable += step
    text.add("{metres(cable)} CL #{i}\n")
  }

  pins = [
    Pin { cable: first, anchor: :landmark("gully") },
    Pin { cable: second, anchor: :shaft(from.opposite) },
  ]
  cracks = schedule_of([run_from(from, [text], pins)]).filter(row => row.finding == "Crack")
  logged =
    List.filled_by(steps.size, i => "{if from == :last { "As seen from B: " } else { "" }}#{i}")
  expect cracks.map(row => row.notes) == if from == :first { logged } else { logged.reversed() }
}

test "a long defect keeps its place among readings that land on the far shaft" {
  pins: List<Pin> = each([], [Pin { cable: 10_200, anchor: :shaft(:first) }])
  run = run_from(:last, ["0 ST", "90 DES S", "101 CL", "102 DES F"], pins)
  expect schedule_of([run])[..2].map(row => "{row.reference} {row.finding}")
    == ["D1 Deposits", "D2 Crack"]
}

test "a finish with no start keeps its place among readings that land on the near shaft" {
  pins: List<Pin> = each([], [Pin { cable: 100, anchor: :shaft(:first) }])
  all = schedule_of([run_from(:first, ["0 MH", "1 CL", "5 DES F"], pins)])
  expect all.map(row => row.finding) == ["Shaft", "Deposits", "Crack", "Not surveyed"]
  expect all[1].notes == "no start logged, so taken from the beginning of its run"
}

table Marking | text: Str {
  single      | ""
  start       | "S"
  finish      | "F"
}

test "no pin changes the order of a run's rows, whether they're long or not" (
  lines: List<(u8, Marking)>,
  near: u8,
  far: u16,
  from: End,
) {
  var text = "", cable = 0
  for i, (step, marking) in lines {
    cable += step
    text.add("{metres(cable)} CL {marking.text} #{i}\n")
  }

  pins = [
    Pin { cable: near, anchor: :shaft(from) },
    Pin { cable: far, anchor: :shaft(from.opposite) },
  ]
  expect defects_in([run_from(from, [text], pins)]).map(defect => defect.3)
    == defects_in([run_from(from, [text])]).map(defect => defect.3)
}

data Jottings { from: End, lines: List<(Marking, Bool)> } where lines.size <= 6

test "a row names the far shaft once, just when it has a reversed run's own words" (
  one: Jottings,
  other: Jottings,
) {
  code = each("CL", "JN", "CU", "ZZ")
  runs = [one, other].map(jottings => {
    var text = ""
    for i, (marking, has_remark) in jottings.lines {
      text.add("{i * 10} {code} {marking.text} {if has_remark { "wet" } else { "" }}\n")
    }

    run_from(jottings.from, [text])
  })

  for row in rows(align(Tunnel { ..tunnel_with(runs), last_shaft: "Weir" }, CodeBook())) {
    is_reversed = row.run_number is some(number) and runs[number - 1].from == :last
    has_own_words = row.notes.contains("wet") or (code == "JN" and row.notes != "")
    rest = row.notes.strip_prefix("As seen from Weir: ")
    expect (rest is not none) == (is_reversed and has_own_words)
    expect not (rest else row.notes).contains("As seen")
  }
}

test "with three runs, sightings that are 10 cm apart can be two defects" {
  runs = [
    run_from(:first, ["0 ST", "50 CL 3", "100 FH"]),
    run_from(:first, ["0 ST", "50.5 CL 3", "100 FH"]),
    run_from(:last, ["0 ST", "49.4 CL 9", "100 FH"]),
  ]
  expect schedule_of(runs).map(row => (row.from, row.to, row.reference, row.finding)) == [
    (0, 5000, "", "Sound"), (5000, 5000, "D1", "Crack"), (5050, 5050, "D1", "Crack"),
    (5050, 5060, "", "Sound"), (5060, 5060, "D2", "Crack"), (5060, 10_000, "", "Sound"),
  ]
}
