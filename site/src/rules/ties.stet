// Works out where a tunnel's ties land, and the scales that they give its runs. A tie's place comes
// from its two runs' own pins alone, so no tie depends on another.
import ./codes { Kind }
import ./distance { Distance }
import ./log { CableLog }
import ./pinning { Leg }
import ./project { End, Percent, Reading, Run, Tie, Tunnel }
import ./scale { Fix, Scale }

// A camera that went this far past a spot got by whatever is there.
const past_a_blockage = 100

// What ties need to know of a run. `surveyed_to` is the last reading that its survey reached.
// `scale` is by its own pins alone, and is none if they cross.
pub data UntiedRun {
  id: Text,
  from: End,
  slip_limit: Percent,
  surveyed_to: Distance,
  scale: Scale?,
}

// A tie, and how far from the first shaft it has landed.
pub data Knot { tie: Tie, at: Distance }

pub data Fault { tie: Tie, cause: Cause }

pub type Cause =
  | crosses(run_id: Text)
  | overstretches(run_id: Text, leg: Leg, limit: Percent)
  | disagrees
  | reaches_shaft(End)
  | spans_blockage

// `scales` has one for each run. If there's a fault, every tie is set aside and there are no knots.
pub data Tying { scales: List<Scale?>, knots: List<Knot>, fault: Fault? }

// Where a run's own pins put a reading, and the cable from there to its nearest fixed point.
data Estimate { at: Int, slack: Distance }

// What a tie asks of one of its runs.
data Hold { tie: Tie, fix: Fix }

pub fn untied_run(tunnel: Tunnel, run: Run, cable_log: CableLog, kinds: [Kind]) -> UntiedRun {
  proved require kinds.size == cable_log.entries.size

  UntiedRun {
    id: run.id,
    from: run.from,
    slip_limit: run.slip_limit,
    surveyed_to: survey_reach(cable_log, kinds),
    scale: pinning.scale_of(tunnel, run),
  }
}

// A crew can log more after the camera has given up, but that doesn't show that it got any further.
fn survey_reach(cable_log: CableLog, kinds: [Kind]) -> Distance {
  proved require kinds.size == cable_log.entries.size
  claim is_survey_reach(result, cable_log, kinds)

  start = kinds.find_last_where(kind => kind == :survey_start) else 0
  for i in start..kinds.size {
    if kinds[i] is :survey_end | :abandoned { return cable_log.entries[i].cable }
  }

  cable_log.entries.last()?.cable else 0
}

// This is the reading of the last line that's part of the survey, or zero if the log has none.
pub spec fn is_survey_reach(cable: Int, cable_log: CableLog, kinds: [Kind]) -> Bool {
  opaque
  entries = cable_log.entries
  if entries.is_empty() { return cable == 0 }
  any last, entry in entries {
    entry.cable == cable
      and is_in_survey(kinds, last)
      and every later in last + 1..entries.size { not is_in_survey(kinds, later) }
  }
}

// The line that ends or abandons a survey is part of it. No later one is, until it starts again.
spec fn is_in_survey(kinds: [Kind], i: Int) -> Bool {
  every stop in 0..i {
    if kinds[stop] is :survey_end | :abandoned {
      any start in stop..=i { kinds[start] == :survey_start }
    }
  }
}

// The ties are sorted, so that even which of them is blamed doesn't go by when they were made.
pub fn tie_up(length: Distance, runs: [UntiedRun], ties: [Tie]) -> Tying {
  claim result.fits(length, runs)
  claim (result.fault is none and are_knots_of(result.knots, ties))
    or (result.fault is not none and result.knots.is_empty())

  land_all(length, runs, in_fixed_order(ties)) catch fault {
    Tying { scales: runs.map(run => run.scale), knots: [], fault }
  }
}

// Each run's scale goes through its knots, and each knot is where its two runs put it.
pub spec fn Tying.fits(self, length: Int, runs: [UntiedRun]) -> Bool {
  @scales.size == runs.size
    and (every i, run in runs { run.has_scale(@scales[i], length, @knots) })
    and every knot in @knots {
      any one in runs {
        any other in runs { knot.has_landed(length, one, other) }
      }
    }
}

pub spec fn are_knots_of(knots: [Knot], ties: [Tie]) -> Bool {
  (every tie in ties {
    any knot in knots { knot.tie == tie }
  }) and every knot in knots { ties.has(knot.tie) }
}

pub proof fn the_order_of_ties_never_matters(
  length: Distance,
  runs: [UntiedRun],
  ties: [Tie],
  shuffled: [Tie],
) {
  require is_permutation(ties, shuffled)
  claim if tie_up(length, runs, ties) returns first {
    if tie_up(length, runs, shuffled) returns second { first == second }
  }

  // No two ties have the same key, so both lists sort to the same one.
  (a, b) = (in_fixed_order(ties), in_fixed_order(shuffled))
  permutation_sorted(a, b, (one, other) => sort_key(one) < sort_key(other))
}

fn in_fixed_order(ties: [Tie]) -> List<Tie> {
  claim is_permutation(result, ties)
  claim every i in 1..result.size { sort_key(result[i - 1]) <= sort_key(result[i]) }

  ties.sorted_by(sort_key)
}

fn sort_key(tie: Tie) -> (Text, Distance, Text, Distance) {
  (tie.one.run_id, tie.one.cable, tie.other.run_id, tie.other.cable)
}

fn land_all(length: Distance, runs: [UntiedRun], ties: [Tie]) -> Tying {
  claim if succeeds {
    result.fits(length, runs) and result.fault is none and are_knots_of(result.knots, ties)
  }

  knots = ties.map(tie => land(length, run_of(runs, tie.one), run_of(runs, tie.other), tie))
  Tying { scales: runs.map(run => run.tied_scale(length, knots)), knots, fault: none }
}

fn run_of(runs: [UntiedRun], reading: Reading) -> read UntiedRun {
  runs.first_where(run => run.id == reading.run_id) else panic("a tie's runs are in its tunnel")
}

fn land(length: Distance, one: UntiedRun, other: UntiedRun, tie: Tie) -> Knot {
  proved require one.id == tie.one.run_id and other.id == tie.other.run_id
  claim if succeeds { result.tie == tie and result.has_landed(length, one, other) }

  first = one.estimate(length, tie.one.cable) else fail Fault { tie, cause: :crosses(one.id) }
  second = other.estimate(length, tie.other.cable)
    else fail Fault { tie, cause: :crosses(other.id) }
  at = meet(first, second) else fail Fault { tie, cause: :disagrees }
  if at <= 0 { fail Fault { tie, cause: :reaches_shaft(:first) } }
  if at >= length { fail Fault { tie, cause: :reaches_shaft(:last) } }

  // Two cameras that one blockage stopped saw its two faces, and nobody saw the pipe between.
  gone_past = max(one.surveyed_to - tie.one.cable, other.surveyed_to - tie.other.cable)
  if one.from != other.from and gone_past < past_a_blockage {
    fail Fault { tie, cause: :spans_blockage }
  }

  Knot { tie, at }
}

// The knot is between the shafts, at the mean of where its runs' pins put it. If the runs face each
// other, one of their surveys went on a metre past it.
pub spec fn Knot.has_landed(self, length: Int, one: UntiedRun, other: UntiedRun) -> Bool {
  (here, there) = (@tie.one.cable, @tie.other.cable)
  one.id == @tie.one.run_id
    and other.id == @tie.other.run_id
    and 0 < @at < length
    and (one.from == other.from
      or one.surveyed_to >= here + 100
      or other.surveyed_to >= there + 100)
    and one.scale is some(first)
    and other.scale is some(second)
    and is_weighted_mean(
      @at,
      from_first_shaft(one.from, length, first.offset_at(here)),
      second.cable_to_nearest_fix(there),
      from_first_shaft(other.from, length, second.offset_at(there)),
      first.cable_to_nearest_fix(here),
    )
}

// This is to the nearest centimetre, with halves rounded up. With no weights, the two have to
// agree.
spec fn is_weighted_mean(mean: Int, a: Int, a_weight: Int, b: Int, b_weight: Int) -> Bool {
  opaque
  total = a_weight + b_weight
  if total == 0 { return mean == a and mean == b }
  -total < 2 * (mean * total - a * a_weight - b * b_weight) <= total
}

spec fn from_first_shaft(from: End, length: Int, offset: Int) -> Int {
  match from {
    :first => offset
    :last => length - offset
  }
}

fn UntiedRun.estimate(self, length: Distance, cable: Distance) -> Estimate? {
  own = try @scale
  Estimate { at: @facing(length, own.offset_at(cable)), slack: own.cable_to_nearest_fix(cable) }
}

// Turns a distance from the run's own shaft into one from the first shaft, or back.
fn UntiedRun.facing(self, length: Distance, distance: Int) -> Int {
  if @from == :first { distance } else { length - distance }
}

// Slip builds up along the cable, so the reading with less of it to a fixed point moves less.
fn meet(one: Estimate, other: Estimate) -> Int? {
  claim if result is some(at) {
    is_weighted_mean(at, one.at, other.slack, other.at, one.slack)
  }

  claim (result is none) == (one.slack == 0 and other.slack == 0 and one.at != other.at)

  slack = one.slack + other.slack
  if slack == 0 {
    return if one.at == other.at { one.at } else { none }
  }

  (2 * (one.at * other.slack + other.at * one.slack) + slack).floor_div(2 * slack)
}

// A tie acts on its run as a landmark's pin does.
fn UntiedRun.tied_scale(self, length: Distance, knots: [Knot]) -> Scale? {
  claim if succeeds { @has_scale(result, length, knots) }

  own = try @scale

  // Of the ties that could be blamed, the one that pulls the run furthest is likeliest to be wrong.
  holds = @holds(length, knots).sorted_by(it => (it.fix.offset - own.offset_at(it.fix.cable)).abs())
  furthest = holds.last() else return own
  var tied = copy own
  for i, hold in holds {
    invariant every fix in own.fixes { tied.fixes.has(fix) }
    invariant every done in holds[..i] { tied.fixes.has(done.fix) }

    tied = tied.with_fix(hold.fix) else fail Fault { tie: hold.tie, cause: :crosses(@id) }
  }

  leg = pinning.legs(tied).first_where(it => not it.is_believable(@slip_limit)) else return tied
  blamed = holds.last_where(it => leg.cable.from <= it.fix.cable <= leg.cable.to) else furthest
  fail Fault { tie: blamed.tie, cause: :overstretches(@id, leg, @slip_limit) }
}

fn UntiedRun.holds(self, length: Distance, knots: [Knot]) -> List<Hold> {
  claim every knot in knots {
    (knot.tie.one.run_id != @id
        or any hold in result { @puts(hold.fix, knot.tie.one, length, knot.at) })
      and (knot.tie.other.run_id != @id
        or any hold in result { @puts(hold.fix, knot.tie.other, length, knot.at) })
  }

  claim every hold in result {
    any knot in knots {
      @puts(hold.fix, knot.tie.one, length, knot.at)
        or @puts(hold.fix, knot.tie.other, length, knot.at)
    }
  }

  var holds = List<Hold>()
  for knot in knots {
    (tie, offset) = (knot.tie, @facing(length, knot.at))
    if tie.one.run_id == @id {
      holds.push(Hold { tie, fix: Fix { cable: tie.one.cable, offset } })
    }

    if tie.other.run_id == @id {
      holds.push(Hold { tie, fix: Fix { cable: tie.other.cable, offset } })
    }
  }

  holds
}

pub spec fn UntiedRun.has_scale(self, fitted: Scale?, length: Int, knots: [Knot]) -> Bool {
  match @scale {
    none => fitted is none
    some(own) => fitted is some(tied) and @is_tied_as(own, tied, length, knots)
  }
}

// The run's scale has its own fixes, one for each of its tied readings, and no others.
pub spec fn UntiedRun.is_tied_as(
  self,
  own: Scale,
  tied: Scale,
  length: Int,
  knots: [Knot],
) -> Bool {
  opaque
  (every fix in own.fixes { tied.fixes.has(fix) })
    and (every knot in knots {
      (knot.tie.one.run_id != @id
          or any fix in tied.fixes { @puts(fix, knot.tie.one, length, knot.at) })
        and (knot.tie.other.run_id != @id
          or any fix in tied.fixes { @puts(fix, knot.tie.other, length, knot.at) })
    })
    and every fix in tied.fixes {
      own.fixes.has(fix) or any knot in knots {
        @puts(fix, knot.tie.one, length, knot.at) or @puts(fix, knot.tie.other, length, knot.at)
      }
    }
}

// The fix puts a reading of this run `at` from the first shaft.
spec fn UntiedRun.puts(self, fix: Fix, reading: Reading, length: Int, at: Int) -> Bool {
  reading.run_id == @id
    and fix.cable == reading.cable
    and at == from_first_shaft(@from, length, fix.offset)
}

pub spec fn UntiedRun.is_of(
  self,
  tunnel: Tunnel,
  run: Run,
  cable_log: CableLog,
  kinds: [Kind],
) -> Bool {
  @id == run.id
    and @from == run.from
    and @slip_limit == run.slip_limit
    and is_survey_reach(@surveyed_to, cable_log, kinds)
    and (@scale is none) == pinning.pins_cross(tunnel, run)
    and if @scale is some(own) { pinning.are_fixes_of(own.fixes, tunnel, run) }
}
