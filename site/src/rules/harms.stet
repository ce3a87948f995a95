// What must never happen to someone who relies on a schedule. The other files' claims each cover
// one step, and these span several, from the lines that a crew wrote to the rows that get exported.
// `all` is always a list that meets the claims of `schedule.rows`, and `printed` those of
// `Rounding.rows`.
import ./aligned_run { AlignedRun }
import ./alignment { Alignment }
import ./blind_spots
import ./buried_marks { marks_in }
import ./clock { ClockPosition }
import ./coverage
import ./distance { Distance }
import ./entry { Entry }
import ./findings { Finding }
import ./observation
import ./pinning
import ./placement { placing_keeps_spans_in_order }
import ./project { Pin, Reading, Tie }
import ./rounding {
  Rounding, a_gap_takes_its_tenth, a_tenth_follows_its_source, rounding_keeps_order,
}
import ./scale { fixes_land_exactly }
import ./schedule { Row, are_in_order, are_rows_of }
import ./ties { Knot }

// Where an entry of the log is in the tunnel.
spec fn spot(run: AlignedRun, i: Int) -> Int { run.placement.locate(run.log.entries[i].cable) }

// What entry `i` logs is still there at entry `j`, since no line between could be its other end.
spec fn lasts_to(run: AlignedRun, i: Int, j: Int) -> Bool {
  entries = run.log.entries
  if i == j { return true }
  run.kinds[i].can_be_long
    and if i < j {
      entries[i].mark is :start(_) and every k in i + 1..j {
        entries[k].code != entries[i].code or entries[k].mark is not :finish(_, _)
      }
    } else {
      entries[i].mark is :finish(_, _) and every k in j + 1..i {
        entries[k].code != entries[i].code or entries[k].mark is not :start(_)
      }
    }
}

// Nothing that a crew logged is left out or cut short.
pub proof fn nothing_logged_is_lost(run: AlignedRun, i: Size, j: Size) {
  require i < run.kinds.size and j < run.kinds.size and lasts_to(run, i, j)
  claim any seen in run.observations {
    seen.kind == run.kinds[i]
      and seen.span.reaches(spot(run, i))
      and seen.span.reaches(spot(run, j))
      and seen.cable.reaches(run.log.entries[max(i, j)].cable)
  }

  // A finish that has a start is in that start's observation.
  entries = run.log.entries
  is_closing = observation.closes_a_start(entries[i], run.kinds[i], run.partners[i])
  opening = if is_closing { run.partners[i] else i } else { i }
  prove run.kinds[opening] == run.kinds[i]
  prove not observation.closes_a_start(entries[opening], run.kinds[opening], run.partners[opening])
  found = run.logged.find_where(
    seen => seen.is_read_from(entries, run.kinds[opening], opening, run.partners[opening])
  )
  prove found is not none
  if found is some(k) {
    logged = run.logged[k]
    prove every later, entry in entries {
      every earlier in 0..later { entries[earlier].cable <= entry.cable }
    }

    prove if run.partners[i] is some(other) and i != j { i < j <= other or other <= j < i }
    prove logged.cable.reaches(entries[i].cable) and logged.cable.reaches(entries[j].cable)
    placed = run.observations[if run.placement.is_reversed { run.logged.size - 1 - k } else { k }]
    prove placed.kind == run.kinds[i] and placed.cable == logged.cable
    prove placed.span.reaches(spot(run, i)) and placed.span.reaches(spot(run, j))
  }
}

// No sound length has a logged defect in it, even one from a run that isn't trusted.
pub proof fn a_logged_defect_is_never_sound(
  alignment: Alignment,
  run: AlignedRun,
  i: Size,
  j: Size,
) {
  require any other in alignment.runs { identical(other, run) }
  require i < run.kinds.size and j < run.kinds.size
  require run.kinds[i].is_defect() and lasts_to(run, i, j)
  claim every length in alignment.lengths {
    length.condition != :sound
      or max(spot(run, i), spot(run, j)) <= length.span.from
      or length.span.to <= min(spot(run, i), spot(run, j))
  }

  nothing_logged_is_lost(run, i, j)
}

// A run never vouches for pipe that its crew marked as out of view.
pub proof fn a_marked_lost_view_is_never_seen(run: AlignedRun, i: Size, j: Size, at: Int) {
  require i < run.kinds.size and j < run.kinds.size
  require run.kinds[i] == :view_lost and lasts_to(run, i, j)
  require min(spot(run, i), spot(run, j)) <= at < max(spot(run, i), spot(run, j))
  claim not run.looked_at(at)

  nothing_logged_is_lost(run, i, j)
}

// A guess at a lost view's finish never vouches for the pipe as far as the next reading, whether or
// not it closes a start.
pub proof fn a_guess_never_brings_the_view_back(run: AlignedRun, i: Size, j: Size, at: Int) {
  spec entries = run.log.entries

  require i < j < run.kinds.size and run.kinds[i] == :view_lost
  require entries[i].mark is :finish(_, :guess)
  require blind_spots.are_neighbours(entries, entries[i].cable, entries[j].cable)
  require min(spot(run, i), spot(run, j)) <= at < max(spot(run, i), spot(run, j))

  claim not run.looked_at(at)

  prove blind_spots.is_unwatched(entries, run.kinds, i, j)
}

// A run vouches for nothing after a start that's left in a lost view's remark.
pub proof fn a_leftover_start_is_never_seen_past(run: AlignedRun, i: Size, j: Size, at: Int) {
  spec entries = run.log.entries

  require i <= j < run.kinds.size and run.kinds[i] == :view_lost
  require entries[i].mark is not :start(_)
    and marks_in(entries[i].remark.own_words()).any(it => it is :start(_))
  require run.placement.is_between(at, entries[i].cable, entries[j].cable)

  claim not run.looked_at(at)

  prove blind_spots.is_unwatched(entries, run.kinds, i, j)
}

// A finish that's left in a lost view's remark doesn't bring the view back at the next reading, and
// the run vouches for nothing before it.
pub proof fn a_leftover_finish_never_brings_the_view_back(
  run: AlignedRun,
  i: Size,
  j: Size,
  at: Int,
) {
  spec entries = run.log.entries

  require i < run.kinds.size and j < run.kinds.size and run.kinds[i] == :view_lost
  require entries[i].mark == :single
    and marks_in(entries[i].remark.own_words()).any(it => it is :finish(_, _))
  require j < i or blind_spots.are_neighbours(entries, entries[i].cable, entries[j].cable)
  require run.placement.is_between(at, entries[i].cable, entries[j].cable)

  claim not run.looked_at(at)

  prove blind_spots.is_unwatched(entries, run.kinds, i, j)
}

// The log says that the camera gave up at entry `i`, or wasn't looking between it and entry `j`.
spec fn is_gap(run: AlignedRun, i: Int, j: Int) -> Bool {
  entries = run.log.entries
  (run.kinds[i] is :abandoned | :view_lost and lasts_to(run, i, j))
    or (blind_spots.is_unwatched(entries, run.kinds, i, j) and entries[i].cable != entries[j].cable)
}

// Unless a run's far end is pinned, a gap beyond that shaft never leaves it vouching for any pipe.
pub proof fn an_overshoot_never_hides_a_gap(
  alignment: Alignment,
  run: AlignedRun,
  i: Size,
  j: Size,
  at: Int,
) {
  require any other in alignment.runs { identical(other, run) }
  require every pin in run.run.pins { pin.anchor != :shaft(run.run.from.opposite) }
  require i < run.kinds.size and j < run.kinds.size and is_gap(run, i, j)
  require run.placement.scale.offset_at(run.log.entries[max(i, j)].cable) > alignment.tunnel.length
  claim not run.looked_at(at)

  // A lost view's observation may reach further still, and is then beyond the shaft too.
  entries = run.log.entries
  placement.what_follows_is_beyond_too(run.placement)
  if run.kinds[i] is :abandoned | :view_lost and lasts_to(run, i, j) {
    nothing_logged_is_lost(run, i, j)
  }

  unfold aligned_run.is_any_gap_beyond(entries, run.kinds, run.observations, run.placement)
  if run.standing == :trusted {
    aligned_run.a_gap_beyond_needs_a_pin(run, alignment.tunnel, alignment.knots)
  }
}

// A pinned reading is never put anywhere but at its shaft or landmark, from either end, whatever
// is tied.
pub proof fn a_pin_is_never_missed(alignment: Alignment, run: AlignedRun, pin: Pin) {
  require any other in alignment.runs { identical(other, run) }
  require run.run.pins.has(pin) and not pinning.pins_cross(alignment.tunnel, run.run)
  claim if alignment.tunnel.distance_to(pin.anchor) is some(at) {
    run.placement.locate(pin.cable) == at
  }

  // The pin is one of the run's own fixes, and ties only add to those.
  fitted = run.placement.scale
  if run.untied.scale is some(own) {
    unfold pinning.are_fixes_of(own.fixes, alignment.tunnel, run.run)
    unfold run.untied.is_tied_as(own, fitted, alignment.tunnel.length, alignment.knots)
  }

  if fitted.fixes.find_where(fix => fix.cable == pin.cable) is some(i) {
    fixes_land_exactly(fitted, i)
  }
}

// A run puts its end of a tie just where the tie has landed.
proof fn a_knot_is_never_missed(
  alignment: Alignment,
  run: AlignedRun,
  knot: Knot,
  reading: Reading,
) {
  require any other in alignment.runs { identical(other, run) }
  require alignment.knots.has(knot) and knot.tie.has(reading)
  require reading.run_id == run.run.id and run.untied.scale is not none
  claim run.placement.locate(reading.cable) == knot.at

  fitted = run.placement.scale
  if run.untied.scale is some(own) {
    unfold run.untied.is_tied_as(own, fitted, alignment.tunnel.length, alignment.knots)
  }

  if fitted.fixes.find_where(fix => fix.cable == reading.cable) is some(i) {
    fixes_land_exactly(fitted, i)
  }
}

// Unless the ties are set aside, two tied readings are never in different places, or at a shaft.
pub proof fn a_tie_is_never_pulled_apart(alignment: Alignment, tie: Tie) {
  require alignment.tunnel.ties.has(tie) and alignment.fault is none
  claim any one in alignment.runs {
    any other in alignment.runs {
      one.run.id == tie.one.run_id
        and other.run.id == tie.other.run_id
        and one.placement.locate(tie.one.cable) == other.placement.locate(tie.other.cable)
        and 0 < one.placement.locate(tie.one.cable) < alignment.tunnel.length
    }
  }

  if alignment.knots.first_where(it => it.tie == tie) is some(knot) {
    prove every run in alignment.runs {
      if run.untied.scale is not none {
        (run.run.id != tie.one.run_id or run.placement.locate(tie.one.cable) == knot.at)
          and (run.run.id != tie.other.run_id or run.placement.locate(tie.other.cable) == knot.at)
      }
    } by {
      if run.untied.scale is not none {
        if run.run.id == tie.one.run_id { a_knot_is_never_missed(alignment, run, knot, tie.one) }
        if run.run.id == tie.other.run_id {
          a_knot_is_never_missed(alignment, run, knot, tie.other)
        }
      }
    }
  }
}

// The run has a line this far along its cable, and it had started again after any earlier stop.
spec fn got_as_far_as(run: AlignedRun, cable: Int) -> Bool {
  any i, entry in run.log.entries {
    entry.cable >= cable and every stop in 0..i {
      if run.kinds[stop] is :survey_end | :abandoned {
        any start in stop..=i { run.kinds[start] == :survey_start }
      }
    }
  }
}

// Two cameras that met head on, and both stopped within a metre, are never drawn together, whatever
// was logged after they gave up.
pub proof fn a_blockage_is_never_tied_shut(alignment: Alignment, tie: Tie) {
  require alignment.tunnel.ties.has(tie) and alignment.fault is none
  claim any one in alignment.runs {
    any other in alignment.runs {
      one.run.id == tie.one.run_id
        and other.run.id == tie.other.run_id
        and (one.run.from == other.run.from
          or got_as_far_as(one, tie.one.cable + 100)
          or got_as_far_as(other, tie.other.cable + 100))
    }
  }
}

// With no pins, and no ties that count, nothing is stretched. A reading is that far from the shaft
// that its run went in by.
pub proof fn an_unpinned_run_is_never_stretched(
  alignment: Alignment,
  run: AlignedRun,
  cable: Distance,
) {
  require any other in alignment.runs { identical(other, run) }
  require run.run.pins.is_empty() and cable <= alignment.tunnel.length
  require alignment.fault is not none or every tie in alignment.tunnel.ties {
    tie.one.run_id != run.run.id and tie.other.run_id != run.run.id
  }

  claim run.placement.locate(cable) == match run.run.from {
    :first => cable
    :last => alignment.tunnel.length - cable
  }

  // Its only fix is the counter's zero.
  if run.untied.scale is some(own) {
    unfold pinning.are_fixes_of(own.fixes, alignment.tunnel, run.run)
    unfold run.untied.is_tied_as(own, run.placement.scale, alignment.tunnel.length, alignment.knots)
    prove every knot in alignment.knots {
      knot.tie.one.run_id != run.run.id and knot.tie.other.run_id != run.run.id
    }
  }

  prove every fix in run.placement.scale.fixes { fix.cable == 0 and fix.offset == 0 }
}

// No pin or tie changes the order of a run's rows, since their ranks come from its log alone.
pub proof fn rows_are_never_reordered(
  alignment: Alignment,
  all: [Row],
  earlier: Size,
  later: Size,
) {
  require are_rows_of(all, alignment) and are_in_order(all) and earlier < later < all.size
  require all[earlier].run_number is not none and all[earlier].run_number == all[later].run_number
  claim all[earlier].rank <= all[later].rank

  if alignment.findings.first_where(it => all[earlier].shows(it)) is some(one)
      and alignment.findings.first_where(it => all[later].shows(it)) is some(other) {
    run = alignment.runs[one.run_number - 1]
    prove one.is_of(run, one.seen) and one.seen.span == run.placement.locate_span(one.seen.cable)
    prove other.is_of(run, other.seen)
      and other.seen.span == run.placement.locate_span(other.seen.cable)
    placing_keeps_spans_in_order(run.placement, one.seen.cable, other.seen.cable)
  }
}

// A centimetre that nobody looked at is in a row that reads "Not surveyed", and in none that reads
// "Sound".
pub proof fn a_gap_is_never_hidden(alignment: Alignment, all: [Row], at: Int) {
  require are_rows_of(all, alignment) and 0 <= at < alignment.tunnel.length
  require every run in alignment.runs { not run.looked_at(at) }
  claim any row in all { row.finding == "Not surveyed" and row.from <= at < row.to }
  claim every row in all { row.finding != "Sound" or not (row.from <= at < row.to) }

  // Some length has this centimetre, and only an unsurveyed one can.
  coverage.lengths_cover_the_tunnel(alignment.lengths, alignment.tunnel.length, at)
  prove every length in alignment.lengths {
    length.condition == :unsurveyed or not length.span.has(at)
  }
}

// The same goes for the report's rows. If the centimetre is past the tunnel's printed length, it
// goes for the last one that's printed.
pub proof fn a_gap_is_never_rounded_away(
  alignment: Alignment,
  rounder: Rounding,
  all: [Row],
  printed: [Row],
  at: Distance,
) {
  spec last = min(at, rounder.round(alignment.tunnel.length) - 1)

  require rounder.is_for(alignment) and are_rows_of(all, alignment) and at < alignment.tunnel.length
  require rounder.are_rounded_from(printed, all)
  require every run in alignment.runs { not run.looked_at(at) }

  claim any row in printed { row.finding == "Not surveyed" and row.from <= last < row.to }
  claim every row in printed { row.finding != "Sound" or not (row.from <= last < row.to) }

  // Its tenth is printed with the row of some centimetre that nobody looked at.
  coverage.lengths_cover_the_tunnel(alignment.lengths, alignment.tunnel.length, at)
  a_gap_takes_its_tenth(rounder, alignment, at, last)
  source = rounder.source_of(last)
  coverage.lengths_are_in_order(alignment.lengths, alignment.tunnel.length)
  a_gap_is_never_hidden(alignment, all, source)
  prove every row in all {
    (rounder.round(row.from) <= last < rounder.round(row.to)) == (row.from <= source < row.to)
  } by {
    a_tenth_follows_its_source(rounder, last, row.from)
    a_tenth_follows_its_source(rounder, last, row.to)
  }
}

// The report never prints a defect inside a row of sound pipe.
pub proof fn a_defect_is_never_rounded_into_sound_pipe(
  alignment: Alignment,
  rounder: Rounding,
  all: [Row],
  printed: [Row],
  finding: Finding,
) {
  require are_rows_of(all, alignment)
    and alignment.findings.has(finding)
    and finding.seen.kind.is_defect()
  require rounder.are_rounded_from(printed, all)
  claim every row in printed {
    row.finding != "Sound"
      or rounder.round(finding.seen.span.to) <= row.from
      or row.to <= rounder.round(finding.seen.span.from)
  }

  span = finding.seen.span
  prove every length in alignment.lengths {
    length.condition != :sound or span.to <= length.span.from or length.span.to <= span.from
  }

  prove every row in all {
    row.finding != "Sound" or span.to <= row.from or row.to <= span.from
  }

  prove every row in all {
    row.finding != "Sound"
      or rounder.round(span.to) <= rounder.round(row.from)
      or rounder.round(row.to) <= rounder.round(span.from)
  } by {
    if span.to <= row.from { rounding_keeps_order(rounder, span.to, row.from) }
    if row.to <= span.from { rounding_keeps_order(rounder, row.to, span.from) }
  }
}

// A defect at one spot has a row there. It's on the wall that the crew gave if they went in by the
// first shaft, and on the opposite wall if they went in by the last.
pub proof fn a_defect_is_never_on_the_wrong_wall(
  alignment: Alignment,
  all: [Row],
  run: AlignedRun,
  i: Size,
  position: ClockPosition,
) {
  require are_rows_of(all, alignment) and any other in alignment.runs { identical(other, run) }
  require i < run.kinds.size and run.kinds[i].is_defect()
  require run.log.entries[i].mark == :single and run.log.entries[i].clock == some(position)
  claim any row in all {
    row.finding == run.kinds[i].label
      and row.from == spot(run, i)
      and row.to == row.from
      and row.clocks == [if run.run.from == :last { position.mirrored() } else { position }]
  }

  entries = run.log.entries
  if run.logged.find_where(seen => seen.is_read_from(entries, run.kinds[i], i, run.partners[i]))
      is some(k) {
    placed = run.observations[if run.placement.is_reversed { run.logged.size - 1 - k } else { k }]
    prove any finding in alignment.findings { finding.is_of(run, placed) }
  }
}
