// All that an engineer enters. This is what's saved, and everything else is worked out from it.
import json { Json }
import time
import ./codes { CodeBook }
import ./distance { Distance, metres }
import ./log { CableLog }

pub data Project { tunnels: List<Tunnel>, codes: CodeBook = CodeBook() }

pub Project is Json

pub type TunnelLength = Distance where it > 0

// A tunnel's distances count from its first shaft.
pub data Tunnel {
  key id: Text,
  name: Text,
  first_shaft: Text,
  last_shaft: Text,
  length: TunnelLength,
  landmarks: List<Landmark> = [],
  runs: List<Run> = [],
  ties: List<Tie> = [],
} where landmarks.all(landmark => 0 < landmark.at < length) and can_join(ties, runs)

pub table End | opposite: End {
  first       | :last
  last        | :first
}

// Something whose distance is known from the record drawings, such as a connection.
pub data Landmark { key id: Text, name: Text, at: Distance }

pub type Percent = Int where 0 <= it <= 100, "Give a whole number from 0 to 100."

pub const usual_slip_limit = 10

// One trip of a camera. The log is kept as it was pasted.
pub data Run {
  key id: Text,
  crew: Text,
  date: time.Date? = none,
  from: End,
  log: Text,
  pins: List<Pin> = [],
  slip_limit: Percent = usual_slip_limit,
}

// A pin names its place and not a distance, so that it follows a landmark that's corrected.
pub data Pin { cable: Distance, anchor: Anchor }
pub type Anchor = shaft(End) | landmark(id: Text)

// Two runs' readings are the same spot. Its distance isn't known, and is worked out in ties.stet.
pub data Tie { one: Reading, other: Reading }
pub data Reading { run_id: Text, cable: Distance }

pub fn Tie.has(self, reading: Reading) -> Bool { @one == reading or @other == reading }

// Each tie joins two of the runs, and no reading has two ties.
fn can_join(ties: [Tie], runs: [Run]) -> Bool {
  readings = ties.flat_map(tie => [tie.one, tie.other])
  ties.all(tie => tie.one.run_id != tie.other.run_id)
    and readings.all(reading => runs.any(run => run.id == reading.run_id))
    and Set.of(readings).size == readings.size
}

// A shaft or a landmark.
pub data Place { anchor: Anchor, name: Text, at: Distance }

// Adds a tunnel, or gives new names and a new length to the one that has its id.
pub fn Project.save_details(edit self, details: Tunnel) {
  i = @tunnels.find_where(it => it.id == details.id) else return @tunnels.push(details)
  edit tunnel = @tunnels[i]
  tunnel.name = details.name
  tunnel.first_shaft = details.first_shaft
  tunnel.last_shaft = details.last_shaft

  // allow(slow-guard): A tunnel has few landmarks, and this runs once for each saved form.
  tunnel.length = details.length
}

// The page's own ids never repeat, but a file may have been edited by hand.
pub fn Project.has_distinct_ids(self) -> Bool {
  are_distinct(@tunnels.map(tunnel => tunnel.id))
    and @tunnels.all(tunnel => are_distinct(tunnel.runs.map(run => run.id)))
    and @tunnels.all(tunnel => are_distinct(tunnel.landmarks.map(landmark => landmark.id)))
}

fn are_distinct(ids: [Text]) -> Bool { Set.of(ids).size == ids.size }

pub fn Project.crews(self) -> List<Text> {
  Set.of(@tunnels.flat_map(tunnel => tunnel.runs.map(run => run.crew))).keys()
}

pub fn Run.is_pinned_at(self, cable: Distance) -> Bool { @pins.any(pin => pin.cable == cable) }

// A reading is in one place and a run passes each place once, so the pin replaces any that clash.
pub fn Run.with_pin(self, pin: Pin) -> Run {
  others = @pins.filter(other => other.cable != pin.cable and other.anchor != pin.anchor)
  Run { ..self, pins: others + [pin] }
}

pub fn Tunnel.summary(self) -> Text { "{@first_shaft} to {@last_shaft}, {metres(@length)} m" }

// Runs count from 1.
pub fn Tunnel.number_of(self, run_id: Str) -> Int {
  1 + (@runs.find_where(run => run.id == run_id) else panic("the run is in this tunnel"))
}

pub fn Tunnel.describe_run(self, run: Run) -> Text {
  when = run.date.map(date => " on {date}") else ""
  treatment = if run.from == :last {
    ", so the run is reversed and its clock positions are mirrored"
  } else {
    ""
  }

  "{run.crew} went in by {@shaft(run.from).name}{when}{treatment}."
}

pub fn Tunnel.shaft(self, end: End) -> Place {
  match end {
    :first => Place { anchor: :shaft(end), name: @first_shaft, at: 0 }
    :last => Place { anchor: :shaft(end), name: @last_shaft, at: @length }
  }
}

// Everywhere that a reading can be pinned to, in order along the tunnel.
pub fn Tunnel.places(self) -> List<Place> {
  var places = @landmarks.map(it => it.place())
  places.extend([@shaft(:first), @shaft(:last)])
  places.sorted_by(place => place.at)
}

pub fn Tunnel.place_of(self, anchor: Anchor) -> Place? {
  claim result?.at == @distance_to(anchor)

  match anchor {
    :shaft(end) => @shaft(end)
    :landmark(id) => (try @landmarks.first_where(it => it.id == id)).place()
  }
}

pub spec fn Tunnel.distance_to(self, anchor: Anchor) -> Distance? {
  match anchor {
    :shaft(:first) => 0
    :shaft(:last) => @length
    :landmark(id) => @landmarks.first_where(it => it.id == id)?.at
  }
}

pub fn Tunnel.pinned_place(self, run: Run, cable: Distance) -> Place? {
  @place_of((try run.pins.first_where(pin => pin.cable == cable)).anchor)
}

fn Landmark.place(self) -> Place { Place { anchor: :landmark(@id), name: @name, at: @at } }

pub fn Tunnel.save_landmark(edit self, take landmark: Landmark) {
  require 0 < landmark.at < @length

  match @landmarks.find_where(it => it.id == landmark.id) {
    some(i) => @landmarks[i] = landmark
    none => @landmarks.push(landmark)
  }
}

pub fn Tunnel.remove_landmark(edit self, id: Str) {
  @landmarks = @landmarks.filter(landmark => landmark.id != id)
  for edit run in @runs { run.pins.retain(pin => pin.anchor != :landmark(id)) }
}

pub fn Tunnel.tie_at(self, reading: Reading) -> Tie? { @ties.first_where(tie => tie.has(reading)) }

pub fn Tunnel.untie(edit self, reading: Reading) { @ties.retain(tie => not tie.has(reading)) }

// Adds a run or replaces it.
pub fn Tunnel.save_run(edit self, take run: Run) {
  claim @keeps_pins_of(old run, log.read(old run.log))

  cable_log = log.read(run.log)
  @put_run(run, cable_log)
}

// Pinning and unpinning leave the log alone, so `cable_log` is the run's, as it was already read.
pub fn Tunnel.pin(edit self, run: Run, cable_log: CableLog, pin: Pin) {
  @put_run(run.with_pin(pin), cable_log)
}

pub fn Tunnel.unpin(edit self, run: Run, cable_log: CableLog, cable: Distance) {
  @put_run(Run { ..run, pins: run.pins.filter(pin => pin.cable != cable) }, cable_log)
}

// A pin or a tie goes if its reading isn't in the log, since there'd be no line to remove it from.
fn Tunnel.put_run(edit self, take run: Run, cable_log: CableLog) {
  claim @keeps_pins_of(old run, cable_log)

  // A line that's refused may be a pinned one, which comes back when it's mended.
  if cable_log.bad_lines.is_empty() {
    lost = run.lost_pins(cable_log)
    run.pins.retain(pin => not lost.has(pin))
  }

  i = @runs.find_where(it => it.id == run.id) else return @runs.push(run)
  for reading in @lost_ties(@runs[i], run.log, cable_log) { @untie(reading) }
  @runs[i] = run
}

// No pin is lost while a line can't be read, or while its reading is in the log.
spec fn Tunnel.keeps_pins_of(self, run: Run, lines: CableLog) -> Bool {
  any saved in @runs {
    saved.id == run.id and every pin in run.pins {
      saved.pins.has(pin)
        or (lines.bad_lines.is_empty()
          and every entry in lines.entries { entry.cable != pin.cable })
    }
  }
}

// The pins that would go if this became the run's log, once all its lines can be read.
pub fn Run.lost_pins(self, cable_log: CableLog) -> List<Pin> {
  @pins.filter(pin => not cable_log.has_entry_at(pin.cable))
}

// The tied readings that would go if a run's log became `text`, which reads as `cable_log`. A line
// that has only become unreadable keeps its tie while the log is left alone.
pub fn Tunnel.lost_ties(self, run: Run, text: Str, cable_log: CableLog) -> List<Reading> {
  if text == run.log { return [] }
  readings = @ties.flat_map(tie => [tie.one, tie.other]).filter(it => it.run_id == run.id)
  readings.filter(reading => not cable_log.has_entry_at(reading.cable))
}

// Only the shaft that the run went in by changes. Every pin and tie stays.
pub fn Tunnel.with_run_reversed(take self, id: Str) -> Tunnel {
  claim result == Tunnel { ..self, runs: result.runs } and result.runs.size == @runs.size
  claim every i, run in @runs {
    result.runs[i] == Run { ..run, from: result.runs[i].from }
      and (result.runs[i].from != run.from) == (run.id == id)
  }

  runs = @runs.map(run => if run.id == id { Run { ..run, from: run.from.opposite } } else { run })
  Tunnel { ..self, runs }
}

pub proof fn reversing_twice_gives_the_tunnel_back(tunnel: Tunnel, id: Str) {
  claim tunnel.with_run_reversed(id).with_run_reversed(id) == tunnel
}

pub fn Tunnel.remove_run(edit self, id: Str) {
  @ties.retain(tie => tie.one.run_id != id and tie.other.run_id != id)
  @runs.retain(run => run.id != id)
}
