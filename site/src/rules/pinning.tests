import ./fixtures { pin_of, run_from, tunnel_with }

fn fixes_of(run: Run) -> List<(Int, Int)>? {
  (try scale_of(tunnel_with([]), run)).fixes.map(fix => (fix.cable, fix.offset))
}

test "a pin is measured from the shaft that its run went in by" {
  expect fixes_of(run_from(:first, [], [pin_of(2900, "gully")])) == some([(0, 0), (2900, 3000)])
  expect fixes_of(run_from(:last, [], [pin_of(7100, "gully")])) == some([(0, 0), (7100, 7000)])
}

test "a pin at the shaft corrects a counter that wasn't zeroed" {
  run = run_from(:last, [], [pin_of(4200, "bend"), Pin { cable: 150, anchor: :shaft(:last) }])
  expect fixes_of(run) == some([(150, 0), (4200, 4000)])
}

test "a pin can be moved, but not across another" {
  run = run_from(:first, [], [pin_of(2900, "gully")])
  expect not can_pin(tunnel_with([]), run, pin_of(2000, "bend"))
  expect can_pin(tunnel_with([]), run, pin_of(5000, "bend"))
  expect run.with_pin(pin_of(3100, "gully")).pins == [pin_of(3100, "gully")]
  expect run.with_pin(pin_of(2900, "bend")).pins == [pin_of(2900, "bend")]
}

test "slip is believed up to the run's limit, or up to a metre" {
  (long, short) = (Span { from: 0, to: 5000 }, Span { from: 0, to: 200 })
  expect Leg { cable: long, slip: each(500, -500) }.is_believable(10)
  expect not Leg { cable: long, slip: each(501, -501) }.is_believable(10)
  expect Leg { cable: short, slip: 100 }.is_believable(10)
  expect not Leg { cable: short, slip: 101 }.is_believable(10)
  expect Leg { cable: long, slip: -125 }.stretch_text() == "−2.5%"
}
