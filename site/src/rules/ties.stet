// Works out where a tunnel's ties land, and the scales that they give its runs. A tie's place comes
// from its two runs' own pins alone, so no tie depends on another.
import ./distance { Distance }
import ./log { CableLog }
import ./pinning { Leg }
import ./project { End, Percent, Reading, Run, Tie, Tunnel }
import ./scale { Fix, Scale }

// A camera that went this far past a spot got by whatever is there.
const past_a_blockage = 100

// What ties need to know of a run. `scale` is by its own pins alone, and is none if they cross.
pub data UntiedRun {
  id: Text,
  from: End,
  slip_limit: Percent,
  last_reading: Distance,
  scale: Scale?,
}

// A tie, and how far from the first shaft it has landed.
pub data Knot { tie: Tie, at: Distance }

pub data Fault { tie: Tie, cause: Cause }

pub type Cause =
  | crosses(run_id: Text)
  | overstretches(run_id: Text, leg: Leg, limit: Percent)
  | disagrees
  | reaches_shaft(End)
  | spans_blockage

// `scales` has one for each run. If there's a fault, every tie is set aside and there are no knots.
pub data Tying { scales: List<Scale?>, knots: List<Knot>, fault: Fault? }

// Where a run's own pins put a reading, and the cable from there to its nearest fixed point.
data Estimate { at: Int, slack: Distance }

// What a tie asks of one of its runs.
data Hold { tie: Tie, fix: Fix }

pub fn untied_run(tunnel: Tunnel, run: Run, cable_log: CableLog) -> UntiedRun {
  UntiedRun {
    id: run.id,
    from: run.from,
    slip_limit: run.slip_limit,
    last_reading: cable_log.entries.last()?.cable else 0,
    scale: pinning.scale_of(tunnel, run),
  }
}

// The ties are sorted, so that even which of them is blamed doesn't go by when they were made.
pub fn tie_up(length: Distance, runs: [UntiedRun], ties: [Tie]) -> Tying {
  land_all(length, runs, ties.sorted_by(sort_key)) catch fault {
    Tying { scales: runs.map(run => run.scale), knots: [], fault }
  }
}

fn sort_key(tie: Tie) -> (Text, Distance, Text, Distance) {
  (tie.one.run_id, tie.one.cable, tie.other.run_id, tie.other.cable)
}

fn land_all(length: Distance, runs: [UntiedRun], ties: [Tie]) -> Tying {
  knots = ties.map(tie => land(length, run_of(runs, tie.one), run_of(runs, tie.other), tie))
  Tying { scales: runs.map(run => run.tied_scale(length, knots)), knots, fault: none }
}

fn run_of(runs: [UntiedRun], reading: Reading) -> read UntiedRun {
  runs.first_where(run => run.id == reading.run_id) else panic("a tie's runs are in its tunnel")
}

fn land(length: Distance, one: UntiedRun, other: UntiedRun, tie: Tie) -> Knot {
  first = one.estimate(length, tie.one.cable) else fail Fault { tie, cause: :crosses(one.id) }
  second = other.estimate(length, tie.other.cable)
    else fail Fault { tie, cause: :crosses(other.id) }
  at = meet(first, second) else fail Fault { tie, cause: :disagrees }
  if at <= 0 { fail Fault { tie, cause: :reaches_shaft(:first) } }
  if at >= length { fail Fault { tie, cause: :reaches_shaft(:last) } }

  // Two cameras that one blockage stopped saw its two faces, and nobody saw the pipe between.
  gone_past = max(one.last_reading - tie.one.cable, other.last_reading - tie.other.cable)
  if one.from != other.from and gone_past < past_a_blockage {
    fail Fault { tie, cause: :spans_blockage }
  }

  Knot { tie, at }
}

fn UntiedRun.estimate(self, length: Distance, cable: Distance) -> Estimate? {
  own = try @scale
  Estimate { at: @facing(length, own.offset_at(cable)), slack: own.cable_to_nearest_fix(cable) }
}

// Turns a distance from the run's own shaft into one from the first shaft, or back.
fn UntiedRun.facing(self, length: Distance, distance: Int) -> Int {
  if @from == :first { distance } else { length - distance }
}

// Slip builds up along the cable, so the reading with less of it to a fixed point moves less.
fn meet(one: Estimate, other: Estimate) -> Int? {
  slack = one.slack + other.slack
  if slack == 0 {
    return if one.at == other.at { one.at } else { none }
  }

  (2 * (one.at * other.slack + other.at * one.slack) + slack).floor_div(2 * slack)
}

// A tie acts on its run as a landmark's pin does.
fn UntiedRun.tied_scale(self, length: Distance, knots: [Knot]) -> Scale? {
  own = try @scale

  // Of the ties that could be blamed, the one that pulls the run furthest is likeliest to be wrong.
  holds = @holds(length, knots).sorted_by(it => (it.fix.offset - own.offset_at(it.fix.cable)).abs())
  furthest = holds.last() else return own
  var tied = copy own
  for hold in holds {
    tied = tied.with_fix(hold.fix) else fail Fault { tie: hold.tie, cause: :crosses(@id) }
  }

  leg = pinning.legs(tied).first_where(it => not it.is_believable(@slip_limit)) else return tied
  blamed = holds.last_where(it => leg.cable.from <= it.fix.cable <= leg.cable.to) else furthest
  fail Fault { tie: blamed.tie, cause: :overstretches(@id, leg, @slip_limit) }
}

fn UntiedRun.holds(self, length: Distance, knots: [Knot]) -> List<Hold> {
  var holds = List<Hold>()
  for knot in knots {
    (tie, offset) = (knot.tie, @facing(length, knot.at))
    if tie.one.run_id == @id {
      holds.push(Hold { tie, fix: Fix { cable: tie.one.cable, offset } })
    }

    if tie.other.run_id == @id {
      holds.push(Hold { tie, fix: Fix { cable: tie.other.cable, offset } })
    }
  }

  holds
}

// The run's scale has its own fixes, one for each of its tied readings, and no others.
pub spec fn UntiedRun.is_tied_as(
  self,
  own: Scale,
  tied: Scale,
  length: Int,
  knots: [Knot],
) -> Bool {
  opaque
  (every fix in own.fixes { tied.fixes.has(fix) })
    and (every knot in knots {
      (knot.tie.one.run_id != @id
          or any fix in tied.fixes { @puts(fix, knot.tie.one, length, knot.at) })
        and (knot.tie.other.run_id != @id
          or any fix in tied.fixes { @puts(fix, knot.tie.other, length, knot.at) })
    })
    and every fix in tied.fixes {
      own.fixes.has(fix) or any knot in knots {
        @puts(fix, knot.tie.one, length, knot.at) or @puts(fix, knot.tie.other, length, knot.at)
      }
    }
}

// The fix puts a reading of this run `at` from the first shaft.
spec fn UntiedRun.puts(self, fix: Fix, reading: Reading, length: Int, at: Int) -> Bool {
  reading.run_id == @id
    and fix.cable == reading.cable
    and at == match @from {
      :first => fix.offset
      :last => length - fix.offset
    }
}

pub spec fn UntiedRun.is_of(self, tunnel: Tunnel, run: Run, cable_log: CableLog) -> Bool {
  @id == run.id
    and @from == run.from
    and @slip_limit == run.slip_limit
    and @last_reading == (cable_log.entries.last()?.cable else 0)
    and (@scale is none) == pinning.pins_cross(tunnel, run)
    and if @scale is some(own) { pinning.are_fixes_of(own.fixes, tunnel, run) }
}
