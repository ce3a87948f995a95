// All of a tunnel's runs on one scale, and what they show together.
import ./aligned_run { AlignedRun, align_run }
import ./codes { CodeBook }
import ./coverage { Evidence, Length, are_end_to_end }
import ./distance { Span }
import ./findings { Finding, list_findings, whereabouts }
import ./project { Tunnel }

pub data Alignment {
  tunnel: Tunnel,
  runs: List<AlignedRun>,
  findings: List<Finding>,
  lengths: List<Length>,
}

pub fn align(tunnel: Tunnel, codes: CodeBook) -> Alignment {
  claim are_end_to_end(result.lengths, tunnel.length)

  // A length that nobody surveyed is never reported as sound, or as anything but unsurveyed.
  claim every length in result.lengths {
    length.condition == :unsurveyed or was_surveyed(result.runs, length.span)
  }

  // Nor is a length in which any crew saw a defect, even if another saw nothing there.
  claim every length in result.lengths {
    if length.condition == :sound { has_no_defect(result.runs, length.span) }
  }

  runs = List.filled_by(tunnel.runs.size, i => align_run(tunnel, tunnel.runs[i], i + 1, codes))
  found = list_findings(runs)
  evidence = Evidence {
    sweeps: runs.map(run => run.sweep),
    defects: runs.flat_map(defect_spans) + whereabouts(found),
    doubts: runs.flat_map(run => run.doubts),
  }

  prove every run in runs {
    every seen in run.observations {
      if seen.kind.is_defect() { evidence.defects.has(seen.span) }
    }
  }

  Alignment { tunnel, runs, findings: found, lengths: evidence.divide(tunnel.length) }
}

fn defect_spans(run: AlignedRun) -> List<Span> {
  run.observations.filter(seen => seen.kind.is_defect()).map(seen => seen.span)
}

spec fn was_surveyed(runs: [AlignedRun], span: Span) -> Bool {
  every at in span.from..span.to {
    any run in runs { run.looked_at(at) }
  }
}

spec fn has_no_defect(runs: [AlignedRun], span: Span) -> Bool {
  every run in runs {
    every seen in run.observations {
      if seen.kind.is_defect() { seen.span.to <= span.from or span.to <= seen.span.from }
    }
  }
}
