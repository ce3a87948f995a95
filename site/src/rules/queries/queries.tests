import ../answers { alignment_of, lengths_of, queries_for }
import ../fixtures { both_gave_up, both_slipped, run_from, tie_of }
import ../project { Run, Tie }

test "each assumption about a line is owned up to" {
  expect queries_for([
    run_from(:last, ["0 ZZ", "1 DE F", "2 CL S on the left", "3 CU bright lamp", "4 ZZ", "5 AA"]),
  ])
    == [
      "Run 1: no meaning is known for AA, ZZ, so the pipe nearby is unconfirmed.",
      "Run 1: remarks aren't mirrored, so the side named in line 3 is as the camera saw it.",
      "Run 1: the view is lost on line 4, and is taken to stay lost until the end of the log, at 5.00 m of cable. In the tunnel, that's 95.00 to 97.00 m.",
      "Run 1: CL on line 3 has no finish, so it's taken to the end of the run.",
      "Run 1: DE on line 2 has no start, so it's taken from the beginning of the run.",
    ]
}

fn tie_queries(runs: [Run], ties: [Tie]) -> List<Query> { list_queries(alignment_of(runs, ties)) }

test "ties that are set aside have one query, which names a tie and opens the run at fault" {
  tie = tie_of(7140, 3060, runs: (2, 1))
  expect tie_queries(both_gave_up, [tie]) == []
  expect tie_queries([both_gave_up[0], Run { ..both_gave_up[1], from: :first }], [tie]) == [
    Query {
      text: "The tie between Run 1 at 30.60 m and Run 2 at 71.40 m can't hold: Run 1's pins and ties would stretch 0.00 to 30.60 m of cable by +40.0%, and its slip limit is 10%. Until that's settled, all this tunnel's ties are set aside, and its runs are placed by their pins alone.",
      remedy: :run("run-1"),
    },
  ]
}

test "each fault of a tie has its reason" {
  cases: List<(List<Tie>, Text)> = [
    (
      [tie_of(5100, 5100), tie_of(5610, 5610)],
      "56.10 m can't hold: Run 1's pins and ties would be out of order.",
    ),
    (
      [tie_of(5100, 5100), tie_of(0, 0)],
      "0.00 m can't hold: its readings are fixed points that disagree.",
    ),
    ([tie_of(1020, 0)], "can't hold: it would land at or beyond B."),
    ([tie_of(6120, 5610)], "can't hold: neither log goes on for a metre past it"),
  ]
  for (ties, words) in cases {
    expect tie_queries(both_slipped, ties)[0].text.contains(words)
  }
}

test "a run's queries come in a fixed order, whatever the order of their lines" {
  lines = [
    "Distance,Code,End,Remarks", "0,ST,,", "10,ZZ,,", "20,CL,25,on the left", "30,RF,,by shaft S4",
    "40,CU,,", "50,JN,,", "101,MH,,",
  ]
  expect queries_for([run_from(:last, lines)]) == [
    "Run 1: no meaning is known for ZZ, so the pipe nearby is unconfirmed.",
    "Run 1: it ends 1.00 m beyond A. Those lines are put at the shaft.",
    "Run 1: remarks aren't mirrored, so the side named in line 4 is as the camera saw it.",
    "Run 1: the remark in line 5 may have a start or finish mark, which isn't counted. If it is one, give it a line where it comes straight after the code.",
    "Run 1: the column titled End may hold a defect's extent, but its cells were taken as remarks, where only a mark such as S1 counts. If it does, give each long defect a start line and a finish line. If not, retitle it.",
    "Run 1: the view is lost on line 6, and is taken to stay lost until line 7, at 50.00 m of cable. In the tunnel, that's 50.00 to 60.00 m.",
  ]
  expect lengths_of([run_from(:last, lines)]).filter(length => length.2 != :sound)
    == [(5000, 6000, :unsurveyed), (8000, 10_000, :unconfirmed)]
}
