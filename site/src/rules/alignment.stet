// All of a tunnel's runs on one scale, and what they show together.
import ./aligned_run { AlignedRun, align_run }
import ./codes { CodeBook }
import ./coverage { Evidence, Length, are_end_to_end }
import ./distance { Distance, Span }
import ./findings { Finding, are_findings_of, are_in_order, list_findings, whereabouts }
import ./log
import ./project { Reading, Tunnel }
import ./ties { Fault, Knot, are_knots_of, tie_up, untied_run }

// If a tie has a fault, they're all set aside, and there are no knots.
pub type Alignment {
  pub readonly tunnel: Tunnel,
  pub readonly runs: List<AlignedRun>,
  pub readonly knots: List<Knot>,
  pub readonly fault: Fault?,
  pub readonly findings: List<Finding>,
  pub readonly lengths: List<Length>,
}
  claim @runs.size == @tunnel.runs.size
  claim every i, aligned_run in @runs {
    aligned_run.run == @tunnel.runs[i] and aligned_run.number == i + 1
  }
  claim every aligned_run in @runs { aligned_run.is_placed_in(@tunnel, @knots) }
  claim if @fault is none { are_knots_of(@knots, @tunnel.ties) } else { @knots.is_empty() }
  claim every knot in @knots {
    any one in @runs {
      any other in @runs { knot.has_landed(@tunnel.length, one.untied, other.untied) }
    }
  }
  claim are_findings_of(@findings, @runs) and are_in_order(@findings)
  claim are_end_to_end(@lengths, @tunnel.length)
  claim every length in @lengths { is_borne_out(length, @runs) and length.span.length() > 0 }

// A length is unsurveyed just when nobody looked at it. It isn't sound if any crew saw a defect in
// it or left an unmapped code beside it, even if another saw nothing there.
pub spec fn is_borne_out(length: Length, runs: [AlignedRun]) -> Bool {
  (every at in length.span.from..length.span.to {
    was_surveyed(runs, at) == (length.condition != :unsurveyed)
  })
    and (length.condition != :sound
      or (has_no_defect(runs, length.span) and has_no_doubt(runs, length.span)))
}

pub fn align(tunnel: Tunnel, codes: CodeBook) -> Alignment {
  claim result.tunnel == tunnel
  claim every aligned_run in result.runs { aligned_run.is_coded_by(codes) }

  logs = tunnel.runs.map(run => log.read(run.log))
  kinds = List.filled_by(logs.size, i => {
    logs[i].entries.map(entry => codes.kind_of(tunnel.runs[i].crew, entry.code))
  })

  untied = List.filled_by(logs.size, i => untied_run(tunnel, tunnel.runs[i], logs[i], kinds[i]))
  tying = tie_up(tunnel.length, untied, tunnel.ties)
  var runs = List<AlignedRun>()
  for i, cable_log in take logs {
    runs.push(
      align_run(tunnel, tunnel.runs[i], i + 1, cable_log, kinds[i], untied[i], tying.scales[i])
    )
  }

  found = list_findings(runs)
  lengths = divide(tunnel.length, runs, whereabouts(found))
  Alignment { tunnel, runs, knots: tying.knots, fault: tying.fault, findings: found, lengths }
}

pub fn Alignment.run_of(self, reading: Reading) -> read AlignedRun {
  @runs[@tunnel.number_of(reading.run_id) - 1]
}

pub fn Alignment.locate(self, reading: Reading) -> Distance {
  @run_of(reading).placement.locate(reading.cable)
}

fn divide(tunnel_length: Distance, runs: [AlignedRun], suspected: [Span]) -> List<Length> {
  claim are_end_to_end(result, tunnel_length)
  claim every length in result { is_borne_out(length, runs) and length.span.length() > 0 }

  evidence = Evidence {
    sweeps: runs.map(run => run.sweep),
    defects: with_defects_seen(suspected, runs),
    doubts: all_doubts(runs),
  }

  evidence.divide(tunnel_length)
}

fn all_doubts(runs: [AlignedRun]) -> List<Span> {
  claim every run in runs {
    every span in run.doubts { result.has(span) }
  }

  runs.flat_map(run => run.doubts)
}

fn with_defects_seen(take spans: List<Span>, runs: [AlignedRun]) -> List<Span> {
  claim every run in runs {
    every seen in run.observations {
      if seen.kind.is_defect() { result.has(seen.span) }
    }
  }

  for run in runs {
    for seen in run.observations {
      if seen.kind.is_defect() { spans.push(seen.span) }
    }
  }

  spans
}

spec fn was_surveyed(runs: [AlignedRun], at: Int) -> Bool {
  any run in runs { run.looked_at(at) }
}

spec fn has_no_defect(runs: [AlignedRun], span: Span) -> Bool {
  every run in runs {
    every seen in run.observations {
      if seen.kind.is_defect() { seen.span.to <= span.from or span.to <= seen.span.from }
    }
  }
}

spec fn has_no_doubt(runs: [AlignedRun], span: Span) -> Bool {
  every run in runs {
    every at in span.from..span.to { not run.is_unsure_of(at) }
  }
}
