import ../answers { queries_for }
import ../fixtures { run_from }
import ../project { Pin }

test "a run that misses the far shaft is queried until it's pinned" {
  expect queries_for([run_from(:last, ["0 MH", "102 MH"])])
    == ["Run 1: it ends 2.00 m beyond A. Those lines are put at the shaft."]
  expect queries_for([run_from(:last, ["0 MH", "97 MH"])])
    == ["Run 1: it ends at a shaft, 3.00 m short of A. If that's the same one, pin it."]
  expect queries_for([
    run_from(:last, ["0 MH", "97 MH"], [Pin { cable: 9700, anchor: :shaft(:first) }]),
  ]) == []
  expect queries_for([run_from(:last, ["0 MH", "97 SA"])]) == []
}

test "a run that doesn't begin at its shaft is queried" {
  at_shaft = Pin { cable: 500, anchor: :shaft(:last) }
  expect queries_for([run_from(:last, ["5 ST"])])[0].starts_with("Run 1: it begins 5.00 m from B.")
  expect queries_for([run_from(:last, ["5 ST"], [at_shaft])]) == []
  expect queries_for([run_from(:last, ["3 WL", "5 ST"], [at_shaft])])[0]
    .starts_with("Run 1: it begins 2.00 m outside B.")
}

test "a run that isn't trusted says why" {
  (bend, gully) =
    (Pin { cable: 2000, anchor: :landmark("bend") }, Pin { cable: 0, anchor: :landmark("gully") })
  expect queries_for([run_from(:last, ["0 ST", "20 LC"], [bend])])[0].starts_with(
    "Run 1: its pins stretch 0.00 to 20.00 m of cable by +100.0%, and its limit is 10%."
  )
  expect queries_for([run_from(:last, ["0 ST", "20 LC"], [bend, gully])])[0]
    .starts_with("Run 1: its pins are out of order")
  expect queries_for([run_from(:last, ["0 ST", "110.01 SA"])])[0]
    .starts_with("Run 1: its log is longer than slip can explain")
  expect queries_for([run_from(:last, ["0 ST", "fog"])])[0]
    .starts_with("Run 1: line 2 can't be read.")
}

test "a gap beyond the far shaft is queried until the run is pinned" {
  lines = ["0 ST", "101 CU S", "109 CU F", "110 MH"]
  expect queries_for([run_from(:last, lines)]) == [
    "Run 1: it has an abandonment, a lost view or another gap beyond A. Pin it to that shaft, or to a landmark if the camera didn't get there. None of this run counts as surveyed until that's settled.",
    "Run 1: it ends 10.00 m beyond A. Those lines are put at the shaft.",
  ]
  expect queries_for([run_from(:last, lines, [Pin { cable: 11_000, anchor: :shaft(:first) }])])
    == []
}
