import ./codes { CodeBook }
import ./log

fn observe(lines: [Str]) -> List<Observation> {
  cable_log = log.read(lines.join("\n"))
  kinds = cable_log.entries.map(entry => CodeBook().kind_of("", entry.code))
  join(cable_log, kinds, pairing.partners(cable_log.entries))
}

fn spans(run: [Observation]) -> List<(Int, Int)> { run.map(it => (it.span.from, it.span.to)) }

test "a start and its finish become one observation" {
  expect spans(observe(["1 CL S1", "2 JN", "3 CL F1"])) == [(100, 300), (200, 200)]
}

test "a defect that lacks an end runs to that end of the log" {
  run = observe(["1 ST", "3 DE F", "5 CL S", "9 FH"])
  expect spans(run) == [(100, 100), (100, 300), (500, 900), (900, 900)]
}

test "a shaft's name doesn't start a long defect" {
  expect spans(observe(["0 MH S4", "9 FH"])) == [(0, 0), (900, 900)]
}

test "reversing turns the order, the distances and the clock faces round" {
  run = observe(["1 CL 3 S1", "2 JN 10", "3 CL 4-5 F1"])
  reversed = reverse_run(run, 1000)
  expect spans(reversed) == [(800, 800), (700, 900)]
  expect reversed[0].clocks == [:arc(2, 2)]
  expect reversed[1].clocks == [:arc(7, 8), :arc(9, 9)]
  expect reverse_run(reversed, 1000) == run
}
