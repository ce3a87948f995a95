import ./answers { alignment_of }
import ./distance { metres }
import ./fixtures { Sight, run_from }
import ./project { End }

fn rounded(lines: [Str], length: Int = 10_000, from: End = :first) -> List<(Int, Int, Text)> {
  alignment = alignment_of([run_from(from, lines)], length: length)
  Rounding(alignment).rows(schedule.rows(alignment)).map(row => (row.from, row.to, row.finding))
}

test "away from a gap, a distance goes to the nearest tenth, and a half goes up" {
  rounding = Rounding(alignment_of([run_from(:first, ["0 ST", "100 FH"])]))
  expect rounding.round(each(2995..=3004)) == 3000
}

test "sound pipe is never rounded into a gap" {
  expect rounded(["0 ST", "60.06 SA"])
    == [(0, 6000, "Sound"), (6000, 6000, "Survey abandoned"), (6000, 10_000, "Not surveyed")]
  expect rounded(["0 ST", "60.06 SA"], from: :last)
    == [(0, 4000, "Not surveyed"), (4000, 4000, "Survey abandoned"), (4000, 10_000, "Sound")]
}

test "a gap that's shorter than a tenth keeps its row" {
  (from, to) = each(("50", "50.01"), ("50.01", "50.04"), ("50.05", "50.09"), ("50.09", "50.1"))
  expect rounded(["0 ST", "{from} CU S", "{to} CU F", "100 FH"]) == [
    (0, 5000, "Sound"), (5000, 5010, "View lost"), (5000, 5010, "Not surveyed"),
    (5010, 10_000, "Sound"),
  ]
}

test "the pipe between two gaps in one tenth isn't called sound" {
  lines = ["0 ST", "40 CU S", "50.02 CU F", "50.07 CU S", "60 CU F", "100 FH"]
  expect rounded(lines).filter(row => row.2 != "View lost") == [
    (0, 4000, "Sound"), (4000, 5000, "Not surveyed"), (5000, 6000, "Not surveyed"),
    (6000, 10_000, "Sound"),
  ]
}

test "a finding moves with a gap's end only to stay on its own side of it" {
  expect rounded(["0 ST", "60.06 CL", "60.08 SA"])[..2]
    == [(0, 6000, "Sound"), (6000, 6000, "Crack")]
  expect rounded(["0 ST", "60.02 SA", "60.06 CL"]).has((6010, 6010, "Crack"))
  expect rounded(["0 ST", "59.94 CL", "60.08 SA"]).has((5990, 5990, "Crack"))
}

test "the tunnel's length is rounded up only if a whole gap would be cut off" {
  expect rounded(["0 ST", "{each("87.2", "87.23")} FH"], length: 8724)
    == [(0, 8720, "Sound"), (8720, 8730, "Not surveyed")]
  expect rounded(["0 ST", "87.19 FH"], length: 8724)
    == [(0, 8710, "Sound"), (8710, 8720, "Not surveyed")]
  expect rounded([], length: 3) == [(0, 10, "Not surveyed")]
}

test "defects and unconfirmed pipe go to the nearest tenth" {
  expect rounded(["0 ST", "30.06 CL S", "40.24 CL F", "100 FH"])
    == [(0, 3010, "Sound"), (3010, 4020, "Crack"), (4020, 10_000, "Sound")]
  expect rounded(["0 ST", "20.06 JN", "30 ZZ", "40.04 JN", "100 FH"])
    .has((2010, 4000, "Unconfirmed"))
}

// A run whose lines are only centimetres apart, so that they crowd into the same tenths.
data Crawl { from: End, steps: List<(u8, Sight)> } where steps.size <= 10

test "each tenth is printed as a plain model has it" (one: Crawl, other: Crawl, extra: u8) {
  length = 1 + Int(extra) % 80
  runs = [one, other].map(crawl => {
    var text = "0 ST", cable = 0
    for (step, sight) in crawl.steps {
      cable = min(cable + step % 16, length)
      text.add("\n{metres(cable)} {sight.line}")
    }

    run_from(crawl.from, [text])
  })

  alignment = alignment_of(runs, length: length)
  exact = alignment.lengths.flat_map(it => List.filled(it.span.length(), it.condition))
  printed = Rounding(alignment)
    .lengths(alignment.lengths)
    .flat_map(it => List.filled(it.span.length() / 10, it.condition))

  // With halves rounded up, a tenth goes to whatever has its fifth centimetre.
  var expected = List<coverage.Condition>()
  for start in 0..length by 10 {
    part = exact[start..min(start + 10, length)]
    if part.size >= 5 {
      expected.push(if part.has(:unsurveyed) { :unsurveyed } else { part[4] })
    } else if alignment.lengths.any(it => it.condition == :unsurveyed and it.span.from >= start) {
      expected.push(:unsurveyed)
    }
  }

  expect printed == expected
}
