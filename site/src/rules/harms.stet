// What must never happen to someone who relies on a schedule. These claims start from the lines
// that a crew wrote, and don't use the words in which the rules are stated, so they'd catch a rule
// that was wrong in both its code and its claim.
import ./aligned_run { AlignedRun }
import ./alignment { Alignment }
import ./distance { Distance }
import ./entry { Entry }
import ./observation
import ./project { Pin }
import ./pinning

// Where an entry of the log is in the tunnel.
spec fn spot(run: AlignedRun, i: Int) -> Int { run.placement.locate(run.log.entries[i].cable) }

// What entry `i` logs is still there at entry `j`, since no line between could be its other end.
spec fn lasts_to(run: AlignedRun, i: Int, j: Int) -> Bool {
  entries = run.log.entries
  if i == j { return true }
  run.kinds[i].can_be_long
    and if i < j {
      entries[i].mark is :start(_) and every k in i + 1..j {
        entries[k].code != entries[i].code or entries[k].mark is not :finish(_)
      }
    } else {
      entries[i].mark is :finish(_) and every k in j + 1..i {
        entries[k].code != entries[i].code or entries[k].mark is not :start(_)
      }
    }
}

// Nothing that a crew logged is left out or cut short.
pub proof fn nothing_logged_is_lost(run: AlignedRun, i: Size, j: Size) {
  require i < run.kinds.size and j < run.kinds.size and lasts_to(run, i, j)
  claim any seen in run.observations {
    seen.kind == run.kinds[i]
      and seen.span.reaches(spot(run, i))
      and seen.span.reaches(spot(run, j))
  }

  // A finish that has a start is in that start's observation.
  entries = run.log.entries
  is_closing = observation.closes_a_start(entries[i], run.kinds[i], run.partners[i])
  opening = if is_closing { run.partners[i] else i } else { i }
  unfold observation.are_read_from(run.logged, entries, run.kinds, run.partners)
  prove run.kinds[opening] == run.kinds[i]
  prove not observation.closes_a_start(entries[opening], run.kinds[opening], run.partners[opening])
  found = run.logged.find_where(
    seen => seen.is_read_from(entries, run.kinds[opening], opening, run.partners[opening])
  )
  prove found is not none
  if found is some(k) {
    logged = run.logged[k]
    prove every later, entry in entries {
      every earlier in 0..later { entries[earlier].cable <= entry.cable }
    }

    prove if run.partners[i] is some(other) and i != j { i < j <= other or other <= j < i }
    prove logged.cable.reaches(entries[i].cable) and logged.cable.reaches(entries[j].cable)
    placed = run.observations[if run.placement.is_reversed { run.logged.size - 1 - k } else { k }]
    prove placed.kind == run.kinds[i] and placed.cable == logged.cable
    prove placed.span.reaches(spot(run, i)) and placed.span.reaches(spot(run, j))
  }
}

// No sound length has a logged defect in it, even one from a run that isn't trusted.
pub proof fn a_logged_defect_is_never_sound(aligned: Alignment, run: AlignedRun, i: Size, j: Size) {
  require any other in aligned.runs { identical(other, run) }
  require i < run.kinds.size and j < run.kinds.size
  require run.kinds[i].is_defect() and lasts_to(run, i, j)
  claim every length in aligned.lengths {
    length.condition != :sound
      or max(spot(run, i), spot(run, j)) <= length.span.from
      or length.span.to <= min(spot(run, i), spot(run, j))
  }

  nothing_logged_is_lost(run, i, j)
}

// A run never vouches for pipe that its crew marked as out of view.
pub proof fn a_marked_lost_view_is_never_seen(run: AlignedRun, i: Size, j: Size, at: Int) {
  require i < run.kinds.size and j < run.kinds.size
  require run.kinds[i] == :view_lost and lasts_to(run, i, j)
  require min(spot(run, i), spot(run, j)) <= at < max(spot(run, i), spot(run, j))
  claim not run.looked_at(at)

  nothing_logged_is_lost(run, i, j)
}

// A pinned reading is never put anywhere but at its shaft or landmark, from either end.
pub proof fn a_pin_is_never_missed(aligned: Alignment, run: AlignedRun, pin: Pin) {
  require any other in aligned.runs { identical(other, run) }
  require run.run.pins.has(pin) and not pinning.pins_cross(aligned.tunnel, run.run)
  claim if aligned.tunnel.distance_to(pin.anchor) is some(at) {
    run.placement.locate(pin.cable) == at
  }
}

// With no pins, nothing is stretched. A reading is that far from the shaft that its run went in by.
pub proof fn an_unpinned_run_is_never_stretched(
  aligned: Alignment,
  run: AlignedRun,
  cable: Distance,
) {
  require any other in aligned.runs { identical(other, run) }
  require run.run.pins.is_empty() and cable <= aligned.tunnel.length
  claim run.placement.locate(cable) == match run.run.from {
    :first => cable
    :last => aligned.tunnel.length - cable
  }
}
