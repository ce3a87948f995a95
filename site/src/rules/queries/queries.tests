import ../answers { alignment_of, lengths_of, queries_for }
import ../fixtures { both_gave_up, both_slipped, run_from, tie_of }
import ../project { Pin, Run, Tie }

test "a run that misses the far shaft is queried until it's pinned" {
  expect queries_for([run_from(:last, ["0 MH", "102 MH"])])
    == ["Run 1: it ends 2.00 m beyond A. Those lines are put at the shaft."]
  expect queries_for([run_from(:last, ["0 MH", "97 MH"])])
    == ["Run 1: it ends at a shaft, 3.00 m short of A. If that's the same one, pin it."]
  expect queries_for([
    run_from(:last, ["0 MH", "97 MH"], [Pin { cable: 9700, anchor: :shaft(:first) }]),
  ]) == []
  expect queries_for([run_from(:last, ["0 MH", "97 SA"])]) == []
}

test "a run that doesn't begin at its shaft is queried" {
  at_shaft = Pin { cable: 500, anchor: :shaft(:last) }
  expect queries_for([run_from(:last, ["5 ST"])])[0].starts_with("Run 1: it begins 5.00 m from B.")
  expect queries_for([run_from(:last, ["5 ST"], [at_shaft])]) == []
  expect queries_for([run_from(:last, ["3 WL", "5 ST"], [at_shaft])])[0]
    .starts_with("Run 1: it begins 2.00 m outside B.")
}

test "each assumption about a line is owned up to" {
  expect queries_for([
    run_from(:last, ["0 ZZ", "1 DE F", "2 CL S on the left", "3 CU bright lamp", "4 ZZ", "5 AA"]),
  ])
    == [
      "Run 1: no meaning is known for AA, ZZ, so the pipe nearby is unconfirmed.",
      "Run 1: remarks aren't mirrored, so the side named in line 3 is as the camera saw it.",
      "Run 1: the view is lost on line 4, and is taken to stay lost until the end of the log, at 5.00 m of cable. In the tunnel, that's 95.00 to 97.00 m.",
      "Run 1: CL on line 3 has no finish, so it's taken to the end of the run.",
      "Run 1: DE on line 2 has no start, so it's taken from the beginning of the run.",
    ]
}

test "a lost view's query says how far it was taken, in the log and in the tunnel" {
  at_shaft = Pin { cable: 200, anchor: :shaft(:last) }
  expect queries_for([
    run_from(:last, ["2 ST", "10 CU", "# lamp out", "30 REM", "45 CL 3", "100 FH"], [at_shaft]),
  ])
    == [
      "Run 1: the view is lost on line 2, and is taken to stay lost until line 5, at 45.00 m of cable. In the tunnel, that's 57.00 to 92.00 m.",
    ]
}

test "a guessed finish has the query of a lost view with no mark, and a sure one has none" {
  expect queries_for([
    run_from(:last, ["0 ST", "10 CU S", "20 CU end of pipe flooded", "60 JN", "100 FH"]),
  ])
    == [
      "Run 1: the view is lost on line 3, and is taken to stay lost until line 4, at 60.00 m of cable. In the tunnel, that's 40.00 to 80.00 m.",
    ]
  expect queries_for([
    run_from(:last, ["0 ST", "10 CU S", "20 CU F clear again", "60 JN", "100 FH"]),
  ]) == []
}

test "a mark that's left in a remark is queried, if it could have made sound pipe unsound" {
  lines = [
    "0 MH by S4",
    "10 CL 3 2mm S1",
    "20 RF at end of pipe",
    "30 DE S1 starts here",
    "40 DE F1 S2",
    "50 JN see F12",
  ]
  expect queries_for([run_from(:last, lines)]) == [
    "Run 1: the remark in line 2, 5 may have a start or finish mark, which isn't counted. If it is one, give it a line where it comes straight after the code.",
  ]
}

test "a mark that's left over on a lost view says how far it was taken" {
  expect queries_for([run_from(:last, ["0 ST", "30 CUW flooded S1", "50 JN", "100 FH"])]) == [
    "Run 1: the remark in line 2 may have a start mark, so the view is taken to stay lost until the end of the log. If it is one, give it a line where it comes straight after the code. If not, reword it.",
    "Run 1: the view is lost on line 2, and is taken to stay lost until the end of the log, at 100.00 m of cable. In the tunnel, that's 0.00 to 70.00 m.",
  ]
  expect queries_for([run_from(:last, ["0 ST", "30 CUW flooded F1", "50 JN", "100 FH"])]) == [
    "Run 1: the remark in line 2 may have a finish mark, so the view is taken to be lost from the beginning of the log. If it is one, give it a line where it comes straight after the code. If not, reword it.",
    "Run 1: the view is lost on line 2, and is taken to stay lost until line 3, at 50.00 m of cable. In the tunnel, that's 50.00 to 70.00 m.",
  ]
}

test "a run that isn't trusted says why" {
  (bend, gully) =
    (Pin { cable: 2000, anchor: :landmark("bend") }, Pin { cable: 0, anchor: :landmark("gully") })
  expect queries_for([run_from(:last, ["0 ST", "20 LC"], [bend])])[0].starts_with(
    "Run 1: its pins stretch 0.00 to 20.00 m of cable by +100.0%, and its limit is 10%."
  )
  expect queries_for([run_from(:last, ["0 ST", "20 LC"], [bend, gully])])[0]
    .starts_with("Run 1: its pins are out of order")
  expect queries_for([run_from(:last, ["0 ST", "110.01 SA"])])[0]
    .starts_with("Run 1: its log is longer than slip can explain")
  expect queries_for([run_from(:last, ["0 ST", "fog"])])[0]
    .starts_with("Run 1: line 2 can't be read.")
}

test "a gap beyond the far shaft is queried until the run is pinned" {
  lines = ["0 ST", "101 CU S", "109 CU F", "110 MH"]
  expect queries_for([run_from(:last, lines)]) == [
    "Run 1: it has an abandonment, a lost view or another gap beyond A. Pin it to that shaft, or to a landmark if the camera didn't get there. None of this run counts as surveyed until that's settled.",
    "Run 1: it ends 10.00 m beyond A. Those lines are put at the shaft.",
  ]
  expect queries_for([run_from(:last, lines, [Pin { cable: 11_000, anchor: :shaft(:first) }])])
    == []
}

fn tie_queries(runs: [Run], ties: [Tie]) -> List<Query> { list_queries(alignment_of(runs, ties)) }

test "ties that are set aside have one query, which names a tie and opens the run at fault" {
  tie = tie_of(7140, 3060, runs: (2, 1))
  expect tie_queries(both_gave_up, [tie]) == []
  expect tie_queries([both_gave_up[0], Run { ..both_gave_up[1], from: :first }], [tie]) == [
    Query {
      text: "The tie between Run 1 at 30.60 m and Run 2 at 71.40 m can't hold: Run 1's pins and ties would stretch 0.00 to 30.60 m of cable by +40.0%, and its slip limit is 10%. Until that's settled, all this tunnel's ties are set aside, and its runs are placed by their pins alone.",
      remedy: :run("run-1"),
    },
  ]
}

test "each fault of a tie has its reason" {
  cases: List<(List<Tie>, Text)> = [
    (
      [tie_of(5100, 5100), tie_of(5610, 5610)],
      "56.10 m can't hold: Run 1's pins and ties would be out of order.",
    ),
    (
      [tie_of(5100, 5100), tie_of(0, 0)],
      "0.00 m can't hold: its readings are fixed points that disagree.",
    ),
    ([tie_of(1020, 0)], "can't hold: it would land at or beyond B."),
    ([tie_of(6120, 5610)], "can't hold: neither log goes on for a metre past it"),
  ]
  for (ties, words) in cases {
    expect tie_queries(both_slipped, ties)[0].text.contains(words)
  }
}

test "a run's queries come in a fixed order, whatever the order of their lines" {
  lines = [
    "Distance,Code,End,Remarks", "0,ST,,", "10,ZZ,,", "20,CL,25,on the left", "30,RF,,by shaft S4",
    "40,CU,,", "50,JN,,", "101,MH,,",
  ]
  expect queries_for([run_from(:last, lines)]) == [
    "Run 1: no meaning is known for ZZ, so the pipe nearby is unconfirmed.",
    "Run 1: it ends 1.00 m beyond A. Those lines are put at the shaft.",
    "Run 1: remarks aren't mirrored, so the side named in line 4 is as the camera saw it.",
    "Run 1: the remark in line 5 may have a start or finish mark, which isn't counted. If it is one, give it a line where it comes straight after the code.",
    "Run 1: the column titled End may hold a defect's extent, but its cells were taken as remarks, where only a mark such as S1 counts. If it does, give each long defect a start line and a finish line. If not, retitle it.",
    "Run 1: the view is lost on line 6, and is taken to stay lost until line 7, at 50.00 m of cable. In the tunnel, that's 50.00 to 60.00 m.",
  ]
  expect lengths_of([run_from(:last, lines)]).filter(length => length.2 != :sound)
    == [(5000, 6000, :unsurveyed), (8000, 10_000, :unconfirmed)]
}
