// One run, read and placed on its tunnel's scale.
import ./blind_spots
import ./codes { CodeBook, Kind }
import ./coverage { Sweep }
import ./distance { Span }
import ./log { CableLog }
import ./observation { Observation }
import ./pinning { Leg }
import ./placement { Placement }
import ./project { Run, Tunnel }
import ./scale { Scale }

// A run that isn't trusted still reports its defects, but can't vouch for any length. Otherwise one
// wrong pin could stretch ten metres of survey over fifty metres of tunnel.
pub type Standing = trusted | unreadable | pins_cross | overstretched(Leg) | too_long

pub type AlignedRun {
  pub readonly number: Size,
  pub readonly run: Run,
  pub readonly log: CableLog,
  pub readonly placement: Placement,
  pub readonly standing: Standing,
  pub readonly observations: List<Observation>,
  pub readonly sweep: Sweep,
  pub readonly doubts: List<Span>,
}
  claim every at: Int {
    if @sweep.saw(at) { @looked_at(at) }
  }

pub fn align_run(tunnel: Tunnel, run: Run, number: Size, codes: CodeBook) -> AlignedRun {
  claim result.run == run

  cable_log = log.read(run.log)
  entries = cable_log.entries
  pinned = pinning.scale_of(tunnel, run)
  standing = judge(tunnel, run, cable_log, pinned)
  placement = Placement {
    scale: pinned else Scale.unstretched(),
    tunnel_length: tunnel.length,
    is_reversed: run.from == :last,
  }

  observations = placement.place(observation.join(entries, code => codes.kind_of(run.crew, code)))
  unseen = blind_spots.unseen(entries, code => codes.kind_of(run.crew, code))
  unsure = blind_spots.doubts(entries, code => codes.kind_of(run.crew, code))
  sweep = Sweep {
    reach: if standing == :trusted { extent(cable_log, placement) } else { Span.point(0) },
    blind: spans_of(observations, :view_lost) + unseen.map(span => placement.locate_span(span)),
  }

  doubts = spans_of(observations, :unmapped) + unsure.map(span => placement.locate_span(span))
  AlignedRun { number, run, log: cable_log, placement, standing, observations, sweep, doubts }
}

// The run is trusted, this centimetre is between its first and last readings, and it isn't in a
// length for which the crew logged a lost view.
pub spec fn AlignedRun.looked_at(self, at: Int) -> Bool {
  entries = @log.entries
  if @standing != :trusted or entries.is_empty() { return false }
  set_out = @placement.locate(entries[0].cable)
  stopped = @placement.locate(entries[entries.size - 1].cable)
  (set_out <= at < stopped or stopped <= at < set_out)
    and every seen in @observations { seen.kind != :view_lost or not seen.span.has(at) }
}

// The length of tunnel between a log's first and last readings.
pub fn extent(cable_log: CableLog, placement: Placement) -> Span {
  entries = cable_log.entries
  placement.locate_span(Span.between(entries.first()?.cable else 0, entries.last()?.cable else 0))
}

pub fn AlignedRun.title(self) -> Text { "Run {@number}" }

fn judge(tunnel: Tunnel, run: Run, cable_log: CableLog, pinned: Scale?) -> Standing {
  if not cable_log.bad_lines.is_empty() { return :unreadable }
  fitted = pinned else return :pins_cross
  for leg in pinning.legs(fitted) {
    if not leg.is_believable(run.slip_limit) { return :overstretched(leg) }
  }

  // A camera can go on past the far shaft, but without a pin there a mistyped reading is likelier.
  if fitted.fixes.any(fix => fix.offset == tunnel.length) { return :trusted }
  overrun = fitted.offset_at(cable_log.entries.last()?.cable else 0) - tunnel.length
  if pinning.could_be_slip(overrun, tunnel.length, run.slip_limit) { :trusted } else { :too_long }
}

fn spans_of(observations: [Observation], kind: Kind) -> List<Span> {
  observations.filter(seen => seen.kind == kind).map(seen => seen.span)
}
