import ./alignment { Alignment, align }
import ./answers { alignment_of }
import ./codes { CodeBook, Kind }
import ./findings { count_defects }
import ./fixtures { both_gave_up, both_slipped, run_from, tie_of, tied }
import ./project { Landmark, Pin }

fn places(alignment: Alignment, kind: Kind) -> List<Int> {
  alignment.findings.filter(it => it.seen.kind == kind).map(it => it.seen.span.from)
}

fn gaps(alignment: Alignment) -> List<(Int, Int)> {
  alignment.lengths.filter(it => it.condition == :unsurveyed).map(it => (it.span.from, it.span.to))
}

fn landings(tunnel: Tunnel) -> List<Int> { align(tunnel, CodeBook()).knots.map(knot => knot.at) }

test "tying the junctions makes two cracks one, and moves a gap" {
  untied = alignment_of(both_slipped, [])
  expect places(untied, :crack) == [5410, 5610] and count_defects(untied.findings) == 2
  expect gaps(untied) == [(1020, 2040)]

  alignment = alignment_of(both_slipped, [tie_of(5100, 5100)])
  expect places(alignment, :connection) == [5000, 5000] and gaps(alignment) == [(1000, 2000)]
  expect places(alignment, :crack) == [5500, 5510] and count_defects(alignment.findings) == 1
}

test "tying the cracks too puts both at one place, whichever tie is made first" {
  (junctions, cracks) = (tie_of(5100, 5100), tie_of(5610, 4590))
  alignment = alignment_of(both_slipped, each([junctions, cracks], [cracks, junctions]))
  expect places(alignment, :crack) == [5500, 5500]
    and places(alignment, :connection) == [5000, 5000]
}

test "a tie stretches what's before it, shifts what's after, and follows the tunnel's length" {
  tunnel = tied(both_gave_up, [each(tie_of(3060, 7140), tie_of(7140, 3060, runs: (2, 1)))])
  alignment = align(tunnel, CodeBook())
  expect places(alignment, :connection) == [2000, 3000, 3000]
  expect places(alignment, :abandoned) == [2640, 3940]
  expect landings(Tunnel { ..tunnel, length: 10_100 }) == [3030]
}

test "a tie leans toward the run with the nearer pin, and a half is rounded up" {
  var tunnel = tied(both_gave_up, [tie_of(3060, 7140)])
  tunnel.save_landmark(Landmark { id: "drain", name: "Drain", at: 2100 })
  tunnel.runs[0].pins = [Pin { cable: 2040, anchor: :landmark("drain") }]
  expect landings(tunnel) == [3088]
}

test "a tie to a pinned reading follows its landmark, and two pins have to agree" {
  var tunnel = tied(both_gave_up, [tie_of(3060, 7140)])
  tunnel.save_landmark(Landmark { id: "drain", name: "Drain", at: 3100 })
  tunnel.runs[0].pins = [Pin { cable: 3060, anchor: :landmark("drain") }]
  expect landings(tunnel) == [3100]
  tunnel.save_landmark(Landmark { id: "drain", name: "Drain", at: 2950 })
  before = align(tunnel, CodeBook())
  expect places(before, :connection)[1..] == [2950, 2950]

  tunnel.runs[1].pins = [Pin { cable: 7140, anchor: :landmark("drain") }]
  after = align(tunnel, CodeBook())
  expect after.fault is none and after.findings == before.findings

  tunnel.runs[1].pins = [Pin { cable: 7140, anchor: :landmark("gully") }]
  expect align(tunnel, CodeBook()).fault?.cause == Cause.disagrees
}

test "a reading that its own run puts outside the tunnel is weighed where it falls" {
  runs = [run_from(:first, ["0 ST", "103 JN"]), run_from(:last, ["0 ST", "1 JN", "10 SA"])]
  expect landings(tied(runs, [tie_of(10_300, 100)])) == [9904]
}

fn blocked(stop: Str, from: End = :last) -> Alignment {
  cable = if from == :last { 3960 } else { 5790 }
  other =
    run_from(from, ["0 ST", "{distance.metres(cable)} OB", "{distance.metres(cable + 40)} SA"])
  alignment_of([run_from(:first, ["0 ST", "57.5 OB", stop]), other], [tie_of(5750, cable)])
}

test "a blockage's two faces can't be tied, unless a camera got a metre past it" {
  expect blocked(each("58 SA", "58.49 SA")).fault?.cause == Cause.spans_blockage
  expect gaps(blocked("58 SA")) == [(5800, 6000)]

  passed = blocked("58.5 SA")
  expect places(passed, :obstruction) == [5922, 5922]
  expect count_defects(passed.findings) == 1 and gaps(passed) == []
  expect blocked("58 SA", from: :first).fault is none
}

test "a line after the camera gave up doesn't get a tie past a blockage" {
  alignment = blocked("58 SA\n{each("58.5 REM rod pushed on", "59 JN")}")
  expect alignment.fault?.cause == Cause.spans_blockage
  expect places(alignment, :obstruction) == [5750, 6040] and gaps(alignment) == [(5800, 6000)]
}

test "a survey that starts again has got past a blockage" {
  passed = blocked("58 SA\n58 ST\n70 SA")
  expect places(passed, :obstruction) == [5922, 5922]
  expect count_defects(passed.findings) == 1 and gaps(passed) == []
}

test "where a survey stopped goes by what its crew's codes mean" {
  runs = [run_from(:first, ["0 ST", "57.5 OB", "58 ABN", "59 REM"]), run_from(:last, ["39.6 OB"])]
  tunnel = tied(runs, [tie_of(5750, 3960)])
  var book = CodeBook()
  expect align(tunnel, book).fault is none
  book.choose("Day crew", "ABN", each(Kind.abandoned, Kind.survey_end))
  expect align(tunnel, book).fault?.cause == Cause.spans_blockage
}

test "a tie can't stretch either run past its own limit" {
  var tunnel = tied(
    [run_from(:first, ["0 ST", "40 JN", "60 SA"]), run_from(:last, ["0 ST", "45 JN", "70 SA"])],
    [tie_of(4000, 4500)],
  )
  expect align(tunnel, CodeBook()).fault?.cause is some(:overstretches("run-1", _, 10))
  tunnel.runs[0].slip_limit = 20
  expect align(tunnel, CodeBook()).fault?.cause is some(:overstretches("run-2", _, 10))
  tunnel.runs[1].slip_limit = 20
  expect landings(tunnel) == [4706]
}

test "ties that cross are all set aside, and the one that pulls further is blamed" {
  alignment = alignment_of(both_slipped, [tie_of(5100, 5100), tie_of(5610, 5610)])
  expect alignment.fault == Fault { tie: tie_of(5610, 5610), cause: :crosses("run-1") }
  expect alignment.findings == alignment_of(both_slipped, []).findings
}

test "a tie can't land at or beyond a shaft" {
  overshot = run_from(:first, ["0 ST", "100 CL", "103 JN", "105 SA"])
  (cable, end) = each((10_300, End.last), (10_000, End.last), (0, End.first))
  alignment = alignment_of([overshot, overshot], [tie_of(cable, cable)])
  expect alignment.fault?.cause == Cause.reaches_shaft(end) and gaps(alignment) == [(0, 10_000)]
}

test "reversing a tied run sets its tie aside" {
  runs = [both_gave_up[0], Run { ..both_gave_up[1], from: :first }]
  alignment = alignment_of(runs, [tie_of(3060, 7140)])
  expect alignment.fault is not none and alignment.tunnel.ties.size == 1
  expect places(alignment, :connection) == [2040, 3060, 7140]
    and gaps(alignment) == [(7500, 10_000)]
}

test "a run whose own pins can't be believed sets the ties aside only if it's tied" {
  bend = Pin { cable: 7500, anchor: :landmark("bend") }
  pins: List<Pin> = each([bend], [bend, Pin { cable: 0, anchor: :landmark("gully") }])
  runs = [both_gave_up[0], both_gave_up[1], Run { ..both_gave_up[1], pins }]
  expect landings(tied(runs, [tie_of(3060, 7140)])) == [3000]
  expect alignment_of(runs, [tie_of(3060, 7140), tie_of(4000, 7140, runs: (1, 3))]).knots == []
}

test "a tie can bring a gap inside the far shaft, or push it beyond" {
  from_b = run_from(:last, ["0 ST", "10 JN", "12 SA"])
  inside =
    alignment_of([run_from(:first, ["0 ST", "93 JN", "102 SA"]), from_b], [tie_of(9300, 1000)])
  beyond =
    alignment_of([run_from(:first, ["0 ST", "87 JN", "99 SA"]), from_b], [tie_of(8700, 1000)])
  expect inside.runs[0].standing == :trusted and beyond.runs[0].standing == :hides_gap
}
