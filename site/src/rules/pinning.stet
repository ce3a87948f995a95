// Turns a run's pins into its scale, and judges whether they can be believed.
import ./distance { Distance, Span }
import ./project { End, Percent, Pin, Run, Tunnel }
import ./scale { Fix, Scale }

// A camera is about this long, so an error up to this size says nothing against a pin.
const forgiven_slip = 100

// The stretch of cable between two neighbouring fixes, and how much longer the tunnel is there.
pub data Leg { cable: Span, slip: Int }

// This is none if the pins cross. Unless one says otherwise, the counter read zero at the shaft.
pub fn scale_of(tunnel: Tunnel, run: Run) -> Scale? {
  claim (result is none) == pins_cross(tunnel, run)
  claim if result is some(scale) { are_fixes_of(scale.fixes, tunnel, run) }

  var fixes = pinned_fixes(tunnel, run)
  if fixes.all(fix => fix.cable > 0 and fix.offset > 0) { fixes.push(Fix { cable: 0, offset: 0 }) }
  prove are_fixes_of(fixes, tunnel, run)
  scale_through_unsorted(fixes)
}

fn pinned_fixes(tunnel: Tunnel, run: Run) -> List<Fix> {
  claim fixes_cross(result) == pins_cross(tunnel, run)

  var fixes = List<Fix>()
  for i, pin in run.pins {
    invariant every fix in fixes {
      any done in run.pins[..i] {
        done.cable == fix.cable and offset_of(done, tunnel, run.from) == some(fix.offset)
      }
    }

    invariant every done in run.pins[..i] {
      if offset_of(done, tunnel, run.from) is some(offset) {
        any fix in fixes { fix.cable == done.cable and fix.offset == offset }
      }
    }

    at = (tunnel.place_of(pin.anchor) else continue).at
    fixes.push(Fix {
      cable: pin.cable,
      offset: if run.from == :first { at } else { tunnel.length - at },
    })
  }

  fixes
}

fn scale_through_unsorted(fixes: [Fix]) -> Scale? {
  claim (result is none) == (fixes.is_empty() or fixes_cross(fixes))
  claim if result is some(scale) { is_permutation(scale.fixes, fixes) }

  Scale.through(fixes.sorted_by(fix => fix.cable))
}

spec fn fixes_cross(fixes: [Fix]) -> Bool {
  any i, one in fixes {
    any j, other in fixes {
      i != j and one.cable <= other.cable and other.offset <= one.offset
    }
  }
}

// How far a pin's place is from the shaft that its run went in by.
spec fn offset_of(pin: Pin, tunnel: Tunnel, from: End) -> Int? {
  at = try tunnel.distance_to(pin.anchor)
  match from {
    :first => at
    :last => tunnel.length - at
  }
}

// Two pins share a reading or a place, or the greater reading has the nearer place.
pub spec fn pins_cross(tunnel: Tunnel, run: Run) -> Bool {
  opaque
  any_cross(run.pins, tunnel, run.from)
}

spec fn any_cross(pins: [Pin], tunnel: Tunnel, from: End) -> Bool {
  any i, one in pins {
    any j, other in pins {
      i != j
        and offset_of(one, tunnel, from) is some(one_offset)
        and offset_of(other, tunnel, from) is some(other_offset)
        and one.cable <= other.cable
        and other_offset <= one_offset
    }
  }
}

// There's a fix for each pin. The only other is the counter's zero, at the shaft, which is there
// unless a pin has taken that reading or that place.
pub spec fn are_fixes_of(fixes: [Fix], tunnel: Tunnel, run: Run) -> Bool {
  opaque
  is_zeroed = every pin in run.pins {
    if offset_of(pin, tunnel, run.from) is some(offset) { pin.cable != 0 and offset != 0 }
  }

  zero = Fix { cable: 0, offset: 0 }
  (every pin in run.pins {
    if offset_of(pin, tunnel, run.from) is some(offset) {
      any fix in fixes { fix.cable == pin.cable and fix.offset == offset }
    }
  })
    and (not is_zeroed or fixes.has(zero))
    and every fix in fixes {
      (is_zeroed and fix == zero) or any pin in run.pins {
        fix.cable == pin.cable and offset_of(pin, tunnel, run.from) == some(fix.offset)
      }
    }
}

pub fn can_pin(tunnel: Tunnel, run: Run, pin: Pin) -> Bool {
  scale_of(tunnel, run.with_pin(pin)) is not none
}

pub fn legs(scale: Scale) -> List<Leg> {
  List.filled_by(scale.fixes.size - 1, i => {
    (behind, ahead) = (scale.fixes[i], scale.fixes[i + 1])
    cable = Span { from: behind.cable, to: ahead.cable }
    Leg { cable, slip: ahead.offset - behind.offset - cable.length() }
  })
}

pub fn Leg.is_believable(self, limit: Percent) -> Bool {
  could_be_slip(@slip.abs(), @cable.length(), limit)
}

pub fn could_be_slip(error: Int, over: Distance, limit: Percent) -> Bool {
  error <= forgiven_slip or error * 100 <= over * limit
}

pub fn Leg.stretch_text(self) -> Text {
  percent = F64(@slip.abs()) * 100.0 / F64(@cable.length())
  "{if @slip < 0 { "−" } else { "+" }}{percent.to_fixed(1)}%"
}
