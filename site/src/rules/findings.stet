// Every run's observations in one order, with a reference for each defect.
import ./aligned_run { AlignedRun }
import ./clock { ClockPosition, Hour }
import ./codes { Kind }
import ./distance { Span }
import ./observation { Observation }
import ./project { End }

// Two runs that put a defect within this many centimetres of each other saw the same one.
const same_spot = 50

// Where an observation comes among its run's. This goes by the log alone, so no pin can change it.
pub type Rank = (Int, Int)

// Only a defect has a number. Both sightings are kept when two runs saw it, and they share one.
pub data Finding { run_number: Size, rank: Rank, seen: Observation, number: Int? = none }

pub fn Finding.reference(self) -> Text { "D{@number else return ""}" }

pub fn Finding.needs_attention(self) -> Bool { @seen.kind.is_defect() or @seen.kind == :unmapped }

pub fn Finding.name(self) -> Text {
  if @seen.kind == :unmapped { return "{@seen.source.first_entry().code}?" }
  "{@reference()} {@seen.kind.label}".trim()
}

data Sighting { run_number: Size, kind: Kind, span: Span, clocks: List<ClockPosition> }

data Defect { sightings: List<Sighting> }

// There's one finding for each observation of each run.
pub spec fn are_findings_of(findings: [Finding], runs: [AlignedRun]) -> Bool {
  opaque
  findings.size == runs.sum(run => run.observations.size)
    and (every run in runs {
      every seen in run.observations {
        any finding in findings { finding.is_of(run, seen) }
      }
    })
    and every finding in findings {
      any run in runs {
        any seen in run.observations { finding.is_of(run, seen) }
      }
    }
}

pub spec fn Finding.is_of(self, run: AlignedRun, seen: Observation) -> Bool {
  @run_number == run.number
    and @seen == seen
    and @rank == match run.run.from {
      :first => (seen.cable.from, seen.source.line())
      :last => (-seen.cable.to, -seen.source.line())
    }
}

pub spec fn are_in_order(findings: [Finding]) -> Bool {
  every later, finding in findings {
    every earlier in 0..later { findings[earlier].may_precede(finding) }
  }
}

pub spec fn Finding.may_precede(self, other: Finding) -> Bool {
  @seen.span.from < other.seen.span.from
    or (@seen.span.from == other.seen.span.from
      and (@run_number != other.run_number or @rank <= other.rank))
}

pub fn list_findings(runs: [AlignedRun]) -> List<Finding> {
  claim are_findings_of(result, runs) and are_in_order(result)

  var findings = in_order(runs), defects = List<Defect>()

  // The first `passed` defects ended too far back for any later sighting to join them.
  var passed = 0
  for edit finding in findings {
    Observation { kind, span, clocks, .. } = finding.seen
    if not kind.is_defect() { continue }
    sighting = Sighting { run_number: finding.run_number, kind, span, clocks }
    while passed < defects.size and defects[passed].ends_before(span.from - same_spot) {
      passed += 1
    }

    i = find_defect(defects, passed, sighting) else defects.size
    if i == defects.size { defects.push(Defect { sightings: [] }) }
    defects[i].sightings.push(sighting)
    finding.number = i + 1
  }

  findings
}

pub fn count_defects(findings: [Finding]) -> Int {
  findings.filter_map(finding => finding.number).max() else 0
}

// For each defect, the length that takes in all its sightings. It could be anywhere in there.
pub fn whereabouts(findings: [Finding]) -> List<Span> {
  var spans = Map<Int, Span>()
  for finding in findings {
    (number, span) = (finding.number else continue, finding.seen.span)
    so_far = spans.get(number) else span
    spans[number] = Span { from: min(so_far.from, span.from), to: max(so_far.to, span.to) }
  }

  spans.values()
}

fn in_order(runs: [AlignedRun]) -> List<Finding> {
  claim are_findings_of(result, runs)
  claim are_in_order(result)

  // Stretching can put two readings on the same centimetre, and their ranks then keep their order.
  gather(runs).sorted_by(finding => (finding.seen.span.from, finding.run_number, finding.rank))
}

fn gather(runs: [AlignedRun]) -> List<Finding> {
  claim are_findings_of(result, runs)

  var findings = List<Finding>()
  for run in runs { findings.append(findings_in(run)) }
  findings
}

fn findings_in(run: AlignedRun) -> List<Finding> {
  claim result.size == run.observations.size
  claim every i, seen in run.observations { result[i].is_of(run, seen) }

  run.observations.map(seen => {
    Finding { run_number: run.number, rank: rank_of(seen, run.run.from), seen }
  })
}

// Observations are ranked by the reading that's nearer the first shaft, and then by their lines.
fn rank_of(seen: Observation, from: End) -> Rank {
  line = seen.source.first_entry().line
  if from == :first { (seen.cable.from, line) } else { (-seen.cable.to, -line) }
}

fn Defect.ends_before(self, at: Int) -> Bool { @sightings.all(it => it.span.to < at) }

// One run can't see a defect twice, so two cracks that it logged side by side stay as two.
fn find_defect(defects: [Defect], passed: Size, seen: Sighting) -> Size? {
  nearby = defects.partition_point(it => it.sightings[0].span.from < seen.span.from - same_spot)

  // Each run may see only part of a long defect, which can have begun any distance back.
  for i in (if seen.span.length() > 0 { passed } else { nearby })..defects.size {
    sightings = defects[i].sightings
    if sightings.any(it => it.run_number == seen.run_number) { continue }
    if i >= nearby and look_alike(sightings[0], seen) { return i }
    if sightings.any(it => overlap(it, seen)) { return i }
  }

  none
}

fn overlap(a: Sighting, b: Sighting) -> Bool {
  shared = min(a.span.to, b.span.to) - max(a.span.from, b.span.from)
  shared > 0 and a.kind == b.kind and share_wall(a, b)
}

fn look_alike(a: Sighting, b: Sighting) -> Bool {
  a.kind == b.kind and (a.span.to - b.span.to).abs() <= same_spot and share_wall(a, b)
}

fn share_wall(a: Sighting, b: Sighting) -> Bool {
  for hour in 1..=12 {
    if may_cover(a, hour) and may_cover(b, hour) { return true }
  }

  false
}

fn may_cover(seen: Sighting, hour: Hour) -> Bool {
  seen.clocks.is_empty() or seen.clocks.any(position => position.covers(hour))
}
