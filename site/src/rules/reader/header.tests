import ../answers { defects_in, is_settled, queries_for, schedule_of }
import ../fixtures { run_from }
import ../log { BadLine, read }
import ./one_line { Line, only_line }

test "an entry whose words are column titles isn't taken for a header" {
  expect only_line("5,OBS,cable") == Line { cable: 500, code: "OBS", remark: "cable" }
}

test "a typed line whose remark has titles for the reading and the code is dropped as a header" {
  runs = [run_from(:first, ["0 ST", "10 JN", "20 OB, cable, defect"])]
  expect defects_in(runs) == [] and queries_for(runs) == []
}

test "a log in feet isn't read as metres" {
  expect read("Distance (ft),Code\n10,CL").bad_lines == [BadLine { line: 1, mistake: :no_reading }]
}

test "a second header takes over, even with another separator" {
  run = run_from(:first, ["Distance,Code", "0,ST", "Photo;Distance;Code", "#P2;40;XP", ";100;FH"])
  expect schedule_of([run]).map(row => (row.from, row.to, row.finding, row.notes))
    == [(0, 4000, "Sound", ""), (4000, 4000, "Collapse", "Photo: #P2"), (4000, 10_000, "Sound", "")]
  expect is_settled([run])
}
