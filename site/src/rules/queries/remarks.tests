import ../answers { queries_for }
import ../fixtures { run_from }

test "a mark that's left in a remark is queried, if it could have made sound pipe unsound" {
  lines = [
    "0 MH by S4",
    "10 CL 3 2mm S1",
    "20 RF at end of pipe",
    "30 DE S1 starts here",
    "40 DE F1 S2",
    "50 JN see F12",
  ]
  expect queries_for([run_from(:last, lines)]) == [
    "Run 1: the remark in line 2, 5 may have a start or finish mark, which isn't counted. If it is one, give it a line where it comes straight after the code.",
  ]
}
