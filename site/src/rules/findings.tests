import ./alignment { align }
import ./answers { alignment_of, references }
import ./codes { CodeBook }
import ./coverage
import ./fixtures { Trip, run_from, tunnel_after }
import ./project { Run }
import ./schedule

fn runs_from_a(logs: [List<Str>]) -> List<Run> { logs.map(lines => run_from(:first, lines)) }

const half_seen = run_from(:first, ["0 ST", "30 CL 3 S", "55 CL 3 F", "55 SA"])

test "a long defect that each run saw part of is one, and keeps both rows" {
  alignment =
    alignment_of([half_seen, run_from(:last, ["0 ST", "30 CL 9 S", "50 CL 9 F", "50 SA"])])
  cracks = schedule.rows(alignment).filter(row => row.finding == "Crack")
  expect cracks.map(row => (row.reference, row.from, row.to))
    == [("D1", 3000, 5500), ("D1", 5000, 7000)]
  expect count_defects(alignment.findings) == 1
  expect coverage.total(alignment.lengths, :defective) == 4000
}

test "long sightings are two if they're on other walls, of other kinds, or only touch" {
  (start, finish) =
    each(("30 CL 3 S", "50 CL 3 F"), ("30 CL 9 S", "45 CL 9 F"), ("30 FL 9 S", "50 FL 9 F"))
  alignment = alignment_of([half_seen, run_from(:last, ["0 ST", start, finish, "50 SA"])])
  expect count_defects(alignment.findings) == 2
}

test "a centimetre is enough to share, but a defect at one spot has no length" {
  expect references(runs_from_a([["30 CL S", "55 CL F"], ["54.99 CL S", "70 CL F"]])) == [1, 1]
  expect references(runs_from_a([["30 CL S", "55 CL F"], ["40 CL"]])) == [1, 2]
}

test "a long sighting joins by any of a defect's sightings, if that one's clock position fits" {
  expect references(runs_from_a([
    ["10 CL S", "30 CL F"],
    ["20 CL S", "50 CL F"],
    ["40 CL S", "60 CL F"],
  ])) == [1, 1, 1]
  expect references(runs_from_a([
    ["10 CL 2-4 S", "30 CL F"],
    ["20 CL 4 S", "50 CL F"],
    ["40 CL 2 S", "60 CL F"],
  ])) == [1, 1, 2]
}

test "a long defect takes one sighting from each run" {
  expect references(runs_from_a([
    ["10 CL S", "60 CL F"],
    ["20 CL S", "30 CL F", "40 CL S", "50 CL F"],
  ])) == [1, 1, 2]
}

test "the lowest reference that fits wins, even over a closer match" {
  expect references(runs_from_a([
    ["10 CL S1", "20 CL S2", "30 CL F2", "60 CL F1"],
    ["20 CL S", "30 CL F"],
  ])) == [1, 2, 1]
}

fn could_agree(a: Observation, b: Observation) -> Bool {
  for hour in 1..=12 {
    if [a, b].all(seen => seen.clocks.any(position => position.covers(hour))) { return true }
  }

  a.clocks.is_empty() or b.clocks.is_empty()
}

// Whether `later` belongs with `members`, which are a defect's sightings so far.
fn fits(members: [Finding], later: Finding) -> Bool {
  (first, span) = (members[0].seen.span, later.seen.span)
  alike = members.map(it => it.seen.kind == later.seen.kind and could_agree(it.seen, later.seen))
  var is_match =
    alike[0] and (first.from - span.from).abs() <= 50 and (first.to - span.to).abs() <= 50
  for i, member in members {
    if member.run_number == later.run_number { return false }
    if alike[i] and member.seen.span.has(span.from) and span.has(span.from) { is_match = true }
  }

  is_match
}

test "each sighting gets the reference that a plain search gives it" (a: Trip, b: Trip, c: Trip) {
  var groups = List<List<Finding>>()
  for finding in align(tunnel_after([a, b, c]), CodeBook()).findings {
    number = finding.number else continue
    expect number - 1 == (groups.find_where(members => fits(members, finding)) else groups.size)
    if number > groups.size { groups.push([]) }
    groups[number - 1].push(finding)
  }
}
