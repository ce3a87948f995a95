fn span(from: Distance, to: Distance) -> Span { Span { from, to } }

fn divided(evidence: Evidence) -> List<(Int, Int, Condition)> {
  evidence.divide(100).map(length => (length.span.from, length.span.to, length.condition))
}

test "a tunnel with no runs is all unsurveyed" {
  expect divided(Evidence { sweeps: [] }) == [(0, 100, :unsurveyed)]
}

test "two runs that stop a centimetre apart leave it unsurveyed" {
  sweeps: List<Sweep> = [
    Sweep { reach: span(0, 40), blind: [] },
    Sweep { reach: span(41, 100), blind: [] },
  ]
  expect divided(Evidence { sweeps }) == [(0, 40, :sound), (40, 41, :unsurveyed), (41, 100, :sound)]
}

test "one camera can make up for what another missed" {
  sweeps: List<Sweep> = [
    Sweep { reach: span(0, 60), blind: [span(20, 50)] },
    Sweep { reach: span(30, 100), blind: [] },
  ]
  expect divided(Evidence { sweeps }) == [(0, 20, :sound), (20, 30, :unsurveyed), (30, 100, :sound)]
}

test "a gap outranks a defect, a defect outranks a doubt, and a spot defect ends a sound length" {
  evidence = Evidence {
    sweeps: [Sweep { reach: span(0, 100), blind: [span(40, 50)] }],
    defects: [span(30, 60), span(10, 10), span(55, 65)],
    doubts: [span(60, 80)],
  }

  expect divided(evidence) == [
    (0, 10, :sound), (10, 30, :sound), (30, 40, :defective), (40, 50, :unsurveyed),
    (50, 65, :defective), (65, 80, :unconfirmed), (80, 100, :sound),
  ]
  expect total(evidence.divide(100), :defective) == 25
}
