// Turns a run's pins into its scale, and judges whether they can be believed.
import ./distance { Distance, Span }
import ./log
import ./project { Percent, Pin, Place, Run, Tunnel }
import ./scale { Fix, Scale }

// A camera is about this long, so an error up to this size says nothing against a pin.
const forgiven_slip = 100

// The stretch of cable between two neighbouring fixes, and how much longer the tunnel is there.
pub data Leg { cable: Span, slip: Int }

// This is none if the pins cross. Unless one says otherwise, the counter read zero at the shaft.
pub fn scale_of(tunnel: Tunnel, run: Run) -> Scale? {
  var fixes = run.pins.filter_map(pin => {
    at = (try tunnel.place_of(pin.anchor)).at
    Fix { cable: pin.cable, offset: if run.from == :first { at } else { tunnel.length - at } }
  })

  if fixes.all(fix => fix.cable > 0 and fix.offset > 0) { fixes.push(Fix { cable: 0, offset: 0 }) }
  Scale.through(fixes.sorted_by(fix => fix.cable))
}

// A reading is in one place and a run passes each place once, so the pin replaces any that clash.
pub fn with_pin(run: Run, pin: Pin) -> Run {
  others = run.pins.filter(other => other.cable != pin.cable and other.anchor != pin.anchor)
  Run { ..run, pins: others + [pin] }
}

pub fn pinned_place(tunnel: Tunnel, run: Run, cable: Distance) -> Place? {
  tunnel.place_of((try run.pins.first_where(pin => pin.cable == cable)).anchor)
}

pub fn can_pin(tunnel: Tunnel, run: Run, pin: Pin) -> Bool {
  scale_of(tunnel, with_pin(run, pin)) is not none
}

// Adds a run or replaces it. A pin goes if its reading has been edited out of the log, since
// there'd be no line left to unpin.
pub fn save_run(edit tunnel: Tunnel, take run: Run) {
  entries = log.read(run.log).entries
  run.pins.retain(pin => entries.any(entry => entry.cable == pin.cable))
  match tunnel.runs.find_where(it => it.id == run.id) {
    some(i) => tunnel.runs[i] = run
    none => tunnel.runs.push(run)
  }
}

pub fn legs(scale: Scale) -> List<Leg> {
  List.filled_by(scale.fixes.size - 1, i => {
    (behind, ahead) = (scale.fixes[i], scale.fixes[i + 1])
    cable = Span { from: behind.cable, to: ahead.cable }
    Leg { cable, slip: ahead.offset - behind.offset - cable.length() }
  })
}

pub fn Leg.is_believable(self, limit: Percent) -> Bool {
  could_be_slip(@slip.abs(), @cable.length(), limit)
}

pub fn could_be_slip(error: Int, over: Distance, limit: Percent) -> Bool {
  error <= forgiven_slip or error * 100 <= over * limit
}

pub fn Leg.stretch_text(self) -> Text {
  percent = F64(@slip.abs()) * 100.0 / F64(@cable.length())
  "{if @slip < 0 { "−" } else { "+" }}{percent.to_fixed(1)}%"
}
