import ./fixtures { both_gave_up, run_from, tie_of, tied, tunnel_with }

fn pin(cable: Distance, landmark: Str) -> Pin { Pin { cable, anchor: :landmark(landmark) } }

fn fixes_of(run: Run) -> List<(Int, Int)>? {
  (try scale_of(tunnel_with([]), run)).fixes.map(fix => (fix.cable, fix.offset))
}

test "a pin is measured from the shaft that its run went in by" {
  expect fixes_of(run_from(:first, [], [pin(2900, "gully")])) == some([(0, 0), (2900, 3000)])
  expect fixes_of(run_from(:last, [], [pin(7100, "gully")])) == some([(0, 0), (7100, 7000)])
}

test "a pin at the shaft corrects a counter that wasn't zeroed" {
  run = run_from(:last, [], [pin(4200, "bend"), Pin { cable: 150, anchor: :shaft(:last) }])
  expect fixes_of(run) == some([(150, 0), (4200, 4000)])
}

test "a pin can be moved, but not across another" {
  run = run_from(:first, [], [pin(2900, "gully")])
  expect not can_pin(tunnel_with([]), run, pin(2000, "bend"))
  expect can_pin(tunnel_with([]), run, pin(5000, "bend"))
  expect with_pin(run, pin(3100, "gully")).pins == [pin(3100, "gully")]
  expect with_pin(run, pin(2900, "bend")).pins == [pin(2900, "bend")]
}

test "a pin goes with its reading or its landmark" {
  var tunnel = tunnel_with([run_from(:first, [])])
  save_run(edit tunnel, run_from(:first, ["29 JN"], [pin(2900, "gully"), pin(5900, "bend")]))
  expect tunnel.runs.map(run => run.pins) == [[pin(2900, "gully")]]
  tunnel.remove_landmark("gully")
  expect tunnel.runs[0].pins == []
}

test "slip is believed up to the run's limit, or up to a metre" {
  (long, short) = (Span { from: 0, to: 5000 }, Span { from: 0, to: 200 })
  expect Leg { cable: long, slip: each(500, -500) }.is_believable(10)
  expect not Leg { cable: long, slip: each(501, -501) }.is_believable(10)
  expect Leg { cable: short, slip: 100 }.is_believable(10)
  expect not Leg { cable: short, slip: 101 }.is_believable(10)
  expect Leg { cable: long, slip: -125 }.stretch_text() == "−2.5%"
}

test "a tie goes when its reading is edited out of the log, and no other does" {
  var tunnel = tied(both_gave_up, [tie_of(3060, 7140), tie_of(2040, 7500)])
  save_run(edit tunnel, Run { ..tunnel.runs[1], from: :first, log: "71.40 CL\n75 SA" })
  expect tunnel.ties.size == 2
  save_run(edit tunnel, Run { ..tunnel.runs[1], log: "30.6 JN\n71.5 JN\n75 SA" })
  expect tunnel.ties == [tie_of(2040, 7500)]
}

test "reversing or saving a run keeps the tie on a line that can't be read" {
  var tunnel = tied([run_from(:first, ["50 JN", "30.6 JN"]), both_gave_up[1]], [tie_of(3060, 7140)])
  expect tunnel.with_run_reversed("run-1").ties.size == 1
  save_run(edit tunnel, Run { ..tunnel.runs[0], from: :last })
  expect tunnel.ties.size == 1
}
