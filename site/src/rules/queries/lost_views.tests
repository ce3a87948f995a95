import ../answers { queries_for }
import ../fixtures { run_from }
import ../project { Pin }

test "a lost view's query says how far it was taken, in the log and in the tunnel" {
  at_shaft = Pin { cable: 200, anchor: :shaft(:last) }
  expect queries_for([
    run_from(:last, ["2 ST", "10 CU", "# lamp out", "30 REM", "45 CL 3", "100 FH"], [at_shaft]),
  ])
    == [
      "Run 1: the view is lost on line 2, and is taken to stay lost until line 5, at 45.00 m of cable. In the tunnel, that's 57.00 to 92.00 m.",
    ]
}

test "a guessed finish has the query of a lost view with no mark, and a sure one has none" {
  expect queries_for([
    run_from(:last, ["0 ST", "10 CU S", "20 CU end of pipe flooded", "60 JN", "100 FH"]),
  ])
    == [
      "Run 1: the view is lost on line 3, and is taken to stay lost until line 4, at 60.00 m of cable. In the tunnel, that's 40.00 to 80.00 m.",
    ]
  expect queries_for([
    run_from(:last, ["0 ST", "10 CU S", "20 CU F clear again", "60 JN", "100 FH"]),
  ]) == []
}

test "a mark that's left over on a lost view says how far it was taken" {
  expect queries_for([run_from(:last, ["0 ST", "30 CUW flooded S1", "50 JN", "100 FH"])]) == [
    "Run 1: the remark in line 2 may have a start mark, so the view is taken to stay lost until the end of the log. If it is one, give it a line where it comes straight after the code. If not, reword it.",
    "Run 1: the view is lost on line 2, and is taken to stay lost until the end of the log, at 100.00 m of cable. In the tunnel, that's 0.00 to 70.00 m.",
  ]
  expect queries_for([run_from(:last, ["0 ST", "30 CUW flooded F1", "50 JN", "100 FH"])]) == [
    "Run 1: the remark in line 2 may have a finish mark, so the view is taken to be lost from the beginning of the log. If it is one, give it a line where it comes straight after the code. If not, reword it.",
    "Run 1: the view is lost on line 2, and is taken to stay lost until line 3, at 50.00 m of cable. In the tunnel, that's 50.00 to 70.00 m.",
  ]
}
