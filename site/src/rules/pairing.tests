import ./log

fn partners_in(lines: [Str]) -> List<Size?> { partners(log.read(lines.join("\n")).entries) }

test "overlapping defects are told apart by their numbers" {
  expect partners_in(["1 CL S1", "2 CL S2", "3 CL F1", "4 CL F2"]) == [2, 3, 0, 1]
}

test "a finish needs a start that has its code, and comes before it" {
  expect partners_in(["1 CL S1", "2 DE F1"]) == [none, none]
  expect partners_in(["1 CL F1", "2 CL S1"]) == [none, none]
}

test "a number can be used again" {
  expect partners_in(["1 CL S", "2 CL F", "2 CL", "3 CL S", "4 CL F"]) == [1, 0, none, 4, 3]
}

test "a start or a finish that's logged twice is paired once" {
  expect partners_in(["1 CL S", "2 CL S", "3 CL F"]) == [none, 2, 1]
  expect partners_in(["1 CL S", "2 CL F", "3 CL F"]) == [1, 0, none]
}
