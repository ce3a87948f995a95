// One run, read and placed on its tunnel's scale.
import ./blind_spots
import ./codes { CodeBook, Kind }
import ./coverage { Sweep }
import ./distance { Span }
import ./entry { Entry }
import ./log { CableLog }
import ./observation { Observation }
import ./pairing
import ./pinning { Leg }
import ./placement { Placement, what_follows_is_beyond_too }
import ./project { Run, Tunnel }
import ./scale { Fix, Scale }
import ./ties { Knot, UntiedRun }

// A run that isn't trusted still reports its defects, but can't vouch for any length. Otherwise one
// wrong pin could stretch ten metres of survey over fifty metres of tunnel.
pub type Standing = trusted | unreadable | pins_cross | overstretched(Leg) | too_long | hides_gap

// `kinds` and `partners` have the meaning and the other end of each of the log's entries. `logged`
// has the observations as they were before they were placed.
pub type AlignedRun {
  pub readonly number: Size,
  pub readonly run: Run,
  pub readonly log: CableLog,
  pub readonly kinds: List<Kind>,
  pub readonly partners: List<Size?>,
  pub readonly logged: ProofOnly<List<Observation>>,
  pub readonly untied: UntiedRun,
  pub readonly placement: Placement,
  pub readonly standing: Standing,
  pub readonly observations: List<Observation>,
  pub readonly sweep: Sweep,
  pub readonly doubts: List<Span>,
}
  claim @log.accounts_for(@run.log)
  claim @kinds.size == @log.entries.size
  claim every i, entry in @log.entries {
    every j, other in @log.entries { entry.code != other.code or @kinds[i] == @kinds[j] }
  }
  claim pairing.are_paired(@log.entries, @partners)
  claim observation.are_read_from(@logged, @log.entries, @kinds, @partners)
  claim observation.are_in_line_order(@logged)
  claim @placement.is_reversed == (@run.from == :last)
  claim @placement.are_placings_of(@observations, @logged)
  claim every seen in @observations { seen.span == @placement.locate_span(seen.cable) }
  claim every at: Int { @sweep.saw(at) == @looked_at(at) }
  claim every at: Int {
    if @is_unsure_of(at) { @doubts.any(span => span.has(at)) }
  }

// `fitted` is the scale through the run's pins and ties, or none if its pins cross.
pub fn align_run(
  tunnel: Tunnel,
  run: Run,
  number: Size,
  take cable_log: CableLog,
  take kinds: List<Kind>,
  untied: UntiedRun,
  fitted: Scale?,
) -> AlignedRun {
  proved require cable_log.accounts_for(run.log) and kinds.size == cable_log.entries.size
  proved require every i, entry in cable_log.entries {
    every j, other in cable_log.entries { entry.code != other.code or kinds[i] == kinds[j] }
  }

  claim result.run == run and result.number == number and result.is_placed_by(fitted, tunnel)
  claim result.log == cable_log and result.kinds == kinds and result.untied == untied

  entries = cable_log.entries
  placement = Placement {
    scale: fitted else Scale.unstretched(),
    tunnel_length: tunnel.length,
    is_reversed: run.from == :last,
  }

  partners = pairing.partners(entries)
  logged = observation.join(cable_log, kinds, partners)
  observations = placement.place(logged)
  has_gap_beyond = has_gap_beyond_shaft(cable_log, kinds, observations, placement)
  standing = judge(tunnel, run, cable_log, fitted, has_gap_beyond)
  sweep = Sweep {
    reach: if standing == :trusted { extent(cable_log, placement) } else { Span.point(0) },
    blind: spans_of(observations, :view_lost) + locate_unseen(cable_log, kinds, placement),
  }

  doubts = spans_of(observations, :unmapped) + locate_doubts(cable_log, kinds, placement)
  AlignedRun {
    number,
    run,
    log: cable_log,
    kinds,
    partners,
    logged: proof_only(logged),
    untied,
    placement,
    standing,
    observations,
    sweep,
    doubts,
  }
}

pub spec fn AlignedRun.is_coded_by(self, codes: CodeBook) -> Bool {
  every i, entry in @log.entries { @kinds[i] == codes.kind_of(@run.crew, entry.code) }
}

// The run's scale goes through its pins and its ties. If its pins cross, it takes the counter at
// its word.
pub spec fn AlignedRun.is_placed_in(self, tunnel: Tunnel, knots: [Knot]) -> Bool {
  scale = @placement.scale
  @untied.is_of(tunnel, @run, @log, @kinds) and match @untied.scale {
    none => @is_placed_by(none, tunnel)
    some(own) =>
      @untied.is_tied_as(own, scale, tunnel.length, knots) and @is_placed_by(scale, tunnel)
  }
}

// The run has this scale, and it's trusted just when it should be.
pub spec fn AlignedRun.is_placed_by(self, fitted: Scale?, tunnel: Tunnel) -> Bool {
  if @placement.tunnel_length != tunnel.length { return false }
  has_gap_beyond = is_any_gap_beyond(@log.entries, @kinds, @observations, @placement)
  match fitted {
    none => @placement.scale.fixes == [Fix { cable: 0, offset: 0 }] and @standing != :trusted
    some(scale) => @placement.scale == scale
      and (@standing == :trusted) == is_trustworthy(tunnel, @run, @log, scale, has_gap_beyond)
  }
}

// Only a pin at the far shaft lets a run be trusted with a gap beyond it.
pub proof fn a_gap_beyond_needs_a_pin(run: AlignedRun, tunnel: Tunnel, knots: [Knot]) {
  require run.is_placed_in(tunnel, knots) and run.standing == :trusted
  require every knot in knots { 0 < knot.at < tunnel.length }
  require is_any_gap_beyond(run.log.entries, run.kinds, run.observations, run.placement)
  claim any pin in run.run.pins { pin.anchor == :shaft(run.run.from.opposite) }
}

// The run is trusted, and this centimetre is between its first and last readings. The survey had
// started there, it hadn't ended or been abandoned, and the view wasn't lost.
pub spec fn AlignedRun.looked_at(self, at: Int) -> Bool {
  entries = @log.entries
  if @standing != :trusted or entries.is_empty() { return false }
  @placement.is_between(at, entries[0].cable, entries[entries.size - 1].cable)
    and every seen in @observations { seen.kind != :view_lost or not seen.span.has(at) }
    and not is_in_blind_spot(at, entries, @kinds, @placement)
}

spec fn is_in_blind_spot(at: Int, entries: [Entry], kinds: [Kind], placement: Placement) -> Bool {
  opaque
  any i, entry in entries {
    any j, other in entries {
      blind_spots.is_unwatched(entries, kinds, i, j)
        and placement.is_between(at, entry.cable, other.cable)
    }
  }
}

fn locate_unseen(cable_log: CableLog, kinds: [Kind], placement: Placement) -> List<Span> {
  require kinds.size == cable_log.entries.size
  claim every at: Int {
    result.any(span => span.has(at)) == is_in_blind_spot(at, cable_log.entries, kinds, placement)
  }

  blind_spots.unseen(cable_log, kinds).map(span => placement.locate_span(span))
}

// An abandonment or a lost view reaches beyond the far shaft, or some other unwatched cable does.
pub spec fn is_any_gap_beyond(
  entries: [Entry],
  kinds: [Kind],
  observations: [Observation],
  placement: Placement,
) -> Bool {
  opaque
  (any seen in observations {
    seen.kind is :abandoned | :view_lost and placement.is_beyond(seen.cable.to)
  })
    or any i, entry in entries {
      any j, other in entries {
        blind_spots.is_unwatched(entries, kinds, i, j)
          and entry.cable != other.cable
          and placement.is_beyond(max(entry.cable, other.cable))
      }
    }
}

fn has_gap_beyond_shaft(
  cable_log: CableLog,
  kinds: [Kind],
  observations: [Observation],
  placement: Placement,
) -> Bool {
  require kinds.size == cable_log.entries.size
  claim result == is_any_gap_beyond(cable_log.entries, kinds, observations, placement)

  proof what_follows_is_beyond_too(placement)
  stops = observations.filter(seen => seen.kind is :abandoned | :view_lost)
  if stops.any(seen => placement.is_beyond(seen.cable.to)) { return true }

  // Most runs don't overshoot, and finding a long log's gaps again is slow.
  if not cable_log.entries.any(entry => placement.is_beyond(entry.cable)) { return false }
  gap = blind_spots.unseen(cable_log, kinds).first_where(span => placement.is_beyond(span.to))

  // The gap ends at the greater of the two readings that it came from.
  prove if gap is some(span) {
    any i, entry in cable_log.entries {
      any j, other in cable_log.entries {
        blind_spots.is_unwatched(cable_log.entries, kinds, i, j)
          and entry.cable != other.cable
          and span.to == max(entry.cable, other.cable)
      }
    }
  }

  gap is not none
}

// The centimetre is beside an unmapped code, or between such a code's start and its finish.
pub spec fn AlignedRun.is_unsure_of(self, at: Int) -> Bool {
  opaque
  is_beside_unmapped(at, @log.entries, @kinds, @placement)
    or any seen in @observations { seen.kind == :unmapped and seen.span.has(at) }
}

spec fn is_beside_unmapped(at: Int, entries: [Entry], kinds: [Kind], placement: Placement) -> Bool {
  any i, entry in entries {
    any other in entries {
      kinds[i] == :unmapped
        and blind_spots.are_neighbours(entries, entry.cable, other.cable)
        and placement.is_between(at, entry.cable, other.cable)
    }
  }
}

fn locate_doubts(cable_log: CableLog, kinds: [Kind], placement: Placement) -> List<Span> {
  require kinds.size == cable_log.entries.size
  claim every at: Int {
    if is_beside_unmapped(at, cable_log.entries, kinds, placement) {
      result.any(span => span.has(at))
    }
  }

  blind_spots.doubts(cable_log, kinds).map(span => placement.locate_span(span))
}

// The length of tunnel between a log's first and last readings.
pub fn extent(cable_log: CableLog, placement: Placement) -> Span {
  entries = cable_log.entries
  placement.locate_span(Span.between(entries.first()?.cable else 0, entries.last()?.cable else 0))
}

pub fn AlignedRun.title(self) -> Text { "Run {@number}" }

fn judge(
  tunnel: Tunnel,
  run: Run,
  cable_log: CableLog,
  pinned: Scale?,
  has_gap_beyond: Bool,
) -> Standing {
  claim (result == :trusted)
    == (pinned is some(scale) and is_trustworthy(tunnel, run, cable_log, scale, has_gap_beyond))

  if not cable_log.bad_lines.is_empty() { return :unreadable }
  fitted = pinned else return :pins_cross
  for leg in pinning.legs(fitted) {
    if not leg.is_believable(run.slip_limit) { return :overstretched(leg) }
  }

  // A camera can go on past the far shaft, but without a pin there a mistyped reading is likelier.
  if fitted.fixes.any(fix => fix.offset == tunnel.length) { return :trusted }
  overrun = fitted.offset_at(cable_log.entries.last()?.cable else 0) - tunnel.length
  if not pinning.could_be_slip(overrun, tunnel.length, run.slip_limit) { return :too_long }

  // If it is slip, a gap out there is really inside the tunnel, and only a pin can say where.
  if has_gap_beyond { :hides_gap } else { :trusted }
}

// Every line was read, and slip can explain both the stretch between each two neighbouring fixes
// and any overshoot of a far shaft that isn't pinned. Such an overshoot has no gap in it.
spec fn is_trustworthy(
  tunnel: Tunnel,
  run: Run,
  cable_log: CableLog,
  scale: Scale,
  has_gap_beyond: Bool,
) -> Bool {
  opaque
  fixes = scale.fixes
  overshoot = scale.offset_at(cable_log.entries.last()?.cable else 0) - tunnel.length
  is_far_shaft_pinned = any fix in fixes { fix.offset == tunnel.length }
  cable_log.bad_lines.is_empty()
    and (is_far_shaft_pinned or overshoot <= most_slip(tunnel.length, run.slip_limit))
    and (is_far_shaft_pinned or not has_gap_beyond)
    and every i in 1..fixes.size {
      paid_out = fixes[i].cable - fixes[i - 1].cable
      travelled = fixes[i].offset - fixes[i - 1].offset
      (travelled - paid_out).abs() <= most_slip(paid_out, run.slip_limit)
    }
}

// A metre is always forgiven.
spec fn most_slip(over: Int, percent: Int) -> Int { max(100, over * percent / 100) }

fn spans_of(observations: [Observation], kind: Kind) -> List<Span> {
  claim every seen in observations {
    if seen.kind == kind { result.has(seen.span) }
  }

  claim every span in result {
    any seen in observations { seen.kind == kind and seen.span == span }
  }

  observations.filter(seen => seen.kind == kind).map(seen => seen.span)
}
