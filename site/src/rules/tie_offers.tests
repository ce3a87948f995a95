import ./answers { alignment_of }
import ./fixtures { both_gave_up, both_slipped, run_from, tie_of, tied }
import ./project { Run }

fn outcome(runs: [Run], ties: [Tie], tie: Tie) -> Outcome {
  outcome_of(alignment_of(runs, ties), tie)
}

fn reason(runs: [Run], ties: [Tie], tie: Tie) -> Text {
  :refused(text) = outcome(runs, ties, tie) else return "allowed"
  text
}

test "the other runs' lines are offered by their meaning, and then by how near they're placed" {
  third = run_from(:first, ["10 CN", "50.5 CL", "52 JN"])
  alignment = alignment_of(both_slipped[..] + [third], [])
  offers = list_offers(alignment, Reading { run_id: "run-1", cable: 5100 }, :connection)
  expect offers.map(it => (it.run_number, it.entry.code, it.at)) == [
    (3, "JN", 5200), (2, "JN", 4900), (3, "CN", 1000),
    (3, "CL", 5050), (2, "CL", 5410), (2, "SA", 4390), (2, "ST", 10_000),
  ]
}

test "the lines would move from where the other ties have put them" {
  expect outcome(both_slipped, [], tie_of(5100, 5100)) == :moves(-100, 100)
  expect outcome(both_slipped, [tie_of(5100, 5100)], tie_of(5610, 4590)) == :moves(-10, 0)
}

test "a new tie that crosses an old one is refused as out of order" {
  (old_tie, new_tie) =
    each((tie_of(5100, 5100), tie_of(5610, 5610)), (tie_of(5610, 5610), tie_of(5100, 5100)))
  runs = both_slipped[..].map(run => Run { ..run, slip_limit: 20 })
  expect reason(runs, [old_tie], new_tie) == "Run 1's pins and ties would be out of order"
}

test "a reading that has a tie, or has gone, can't be tied" {
  tie = each(tie_of(5100, 4590), tie_of(5610, 5100))
  expect reason(both_slipped, [tie_of(5100, 5100)], tie) == "a reading can have only one tie"
  expect reason(both_slipped, [], tie_of(5101, 5100)) == "the reading is no longer in its log"
}

test "while the ties are set aside, a new one has to wait" {
  runs = [both_gave_up[0], Run { ..both_gave_up[1], from: :first }, both_gave_up[0]]
  expect reason(runs, [tie_of(3060, 7140)], tie_of(2040, 2040, runs: (1, 3)))
    == "this tunnel's ties are set aside, so settle that first"
}
