// Stretching. Cable slips on its counter and sags in the pipe, so a reading isn't a true distance.
// A scale corrects that, from the readings whose true distances are known.
import ./distance { Distance }

// At this reading, the camera was known to be `offset` from the shaft that it went in by.
pub data Fix { cable: Distance, offset: Distance }

pub fn Fix.is_before(self, other: Fix) -> Bool { @cable < other.cable and @offset < other.offset }

// Fixes that crossed would fold the log back on itself, so a scale can't hold any.
pub type Scale { pub readonly fixes: List<Fix> }
  claim @fixes.size > 0
  claim are_in_order(@fixes)

spec fn are_in_order(fixes: [Fix]) -> Bool {
  every later in 0..fixes.size {
    every earlier in 0..later { fixes[earlier].is_before(fixes[later]) }
  }
}

// The scale that takes the counter at its word.
pub fn Scale.unstretched() -> Scale { Scale { fixes: [Fix { cable: 0, offset: 0 }] } }

pub fn Scale.through(fixes: [Fix]) -> Scale? {
  claim (result is not none) == (fixes.size > 0 and are_in_order(fixes))
  claim if result is some(scale) { scale.fixes == fixes }

  if fixes.is_empty() { return none }
  for i in 1..fixes.size {
    if not fixes[i - 1].is_before(fixes[i]) { return none }
  }

  Scale { fixes }
}

// This is none if the fix would cross one that the scale has.
pub fn Scale.with_fix(self, fix: Fix) -> Scale? {
  claim if result is some(scale) {
    scale.fixes.has(fix)
      and (every kept in @fixes { scale.fixes.has(kept) })
      and every other in scale.fixes { other == fix or @fixes.has(other) }
  }

  if @fixes.has(fix) { return self }
  var fixes = copy @fixes
  fixes.insert(@count_passed(fix.cable), fix)
  Scale.through(fixes)
}

pub fn Scale.cable_to_nearest_fix(self, cable: Distance) -> Distance {
  claim every fix in @fixes { result <= (fix.cable - cable).abs() }
  claim any fix in @fixes { result == (fix.cable - cable).abs() }

  @fixes.map(fix => (fix.cable - cable).abs()).min() else panic("a scale has a fix")
}

// How far from its shaft the camera was at a reading. Nothing is known of the slip beyond the
// outermost fixes, so readings there are shifted and not stretched, which may put them behind the
// shaft.
pub fn Scale.offset_at(self, cable: Distance) -> Int {
  passed = @count_passed(cable)
  if passed == 0 { return shift(@fixes[0], cable) }
  if passed == @fixes.size { return shift(@fixes[passed - 1], cable) }
  interpolate(@fixes[passed - 1], @fixes[passed], cable)
}

fn Scale.count_passed(self, cable: Distance) -> Size {
  @fixes.find_where(fix => fix.cable > cable) else @fixes.size
}

fn shift(fix: Fix, cable: Distance) -> Int { fix.offset + cable - fix.cable }

fn interpolate(behind: Fix, ahead: Fix, cable: Distance) -> Int {
  require behind.is_before(ahead) and behind.cable <= cable <= ahead.cable
  claim behind.offset <= result <= ahead.offset
  claim if cable == behind.cable { result == behind.offset }

  (paid_out, travelled) = (ahead.cable - behind.cable, ahead.offset - behind.offset)
  behind.offset + ((cable - behind.cable) * travelled + paid_out / 2) / paid_out
}

pub proof fn stretching_keeps_order(scale: Scale, earlier: Distance, later: Distance) {
  require earlier <= later
  claim scale.offset_at(earlier) <= scale.offset_at(later)
}

pub proof fn fixes_land_exactly(scale: Scale, i: Size) {
  require i < scale.fixes.size
  claim scale.offset_at(scale.fixes[i].cable) == scale.fixes[i].offset
}

// Between two neighbouring fixes, a reading is within half a centimetre of the straight line.
pub proof fn stretching_is_even(scale: Scale, i: Size, cable: Distance) {
  require i + 1 < scale.fixes.size and scale.fixes[i].cable <= cable <= scale.fixes[i + 1].cable
  claim is_on_line(scale.fixes[i], scale.fixes[i + 1], cable, scale.offset_at(cable))
}

spec fn is_on_line(behind: Fix, ahead: Fix, cable: Int, offset: Int) -> Bool {
  (width, height) = (ahead.cable - behind.cable, ahead.offset - behind.offset)
  2 * ((offset - behind.offset) * width - (cable - behind.cable) * height).abs() <= width
}

pub proof fn outer_readings_are_only_shifted(scale: Scale, cable: Distance) {
  spec first = scale.fixes[0]
  spec last = scale.fixes[scale.fixes.size - 1]
  claim if cable <= first.cable { first.offset - scale.offset_at(cable) == first.cable - cable }
  claim if cable >= last.cable { scale.offset_at(cable) - last.offset == cable - last.cable }
}
