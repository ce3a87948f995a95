// The queries about where a run has been placed, and whether it can be trusted.
import ../aligned_run { AlignedRun }
import ../distance { metres }
import ../project { Tunnel }

pub fn queries(tunnel: Tunnel, aligned_run: AlignedRun) -> List<Text> {
  [
    why_untrusted(tunnel, aligned_run),
    start_away_from_shaft(tunnel, aligned_run),
    end_away_from_shaft(tunnel, aligned_run),
  ].filter_map(text => text)
}

fn why_untrusted(tunnel: Tunnel, aligned_run: AlignedRun) -> Text? {
  reason: Text = match aligned_run.standing {
    :trusted => return none
    :unreadable => "line {aligned_run.log.bad_lines[0].line} can't be read"
    :pins_cross => "its pins are out of order, and are being ignored"
    :too_long => "its log is longer than slip can explain, and no line is pinned to the far shaft"
    :hides_gap => "it has an abandonment, a lost view or another gap beyond {tunnel.shaft(aligned_run.run.from.opposite).name}. "
      + "Pin it to that shaft, or to a landmark if the camera didn't get there"
    :overstretched(leg) => "its pins stretch {leg.cable.text()} of cable by {leg.stretch_text()}, and its limit is {aligned_run.run.slip_limit}%"
  }

  "{reason}. None of this run counts as surveyed until that's settled."
}

fn start_away_from_shaft(tunnel: Tunnel, aligned_run: AlignedRun) -> Text? {
  first = try aligned_run.log.entries.first()
  offset = aligned_run.placement.scale.offset_at(first.cable)
  shaft = tunnel.shaft(aligned_run.run.from).name
  if offset < 0 {
    return "it begins {metres(-offset)} m outside {shaft}. Those lines are put at the shaft."
  }

  if offset == 0 or aligned_run.run.is_pinned_at(first.cable) { return none }
  "it begins {metres(offset)} m from {shaft}. If the counter wasn't zeroed, pin its first line to the shaft."
}

fn end_away_from_shaft(tunnel: Tunnel, aligned_run: AlignedRun) -> Text? {
  last = try aligned_run.log.entries.last()
  overrun = aligned_run.placement.scale.offset_at(last.cable) - tunnel.length
  shaft = tunnel.shaft(aligned_run.run.from.opposite).name
  if overrun > 0 {
    return "it ends {metres(overrun)} m beyond {shaft}. Those lines are put at the shaft."
  }

  ends_at_shaft = aligned_run.observations.any(
    seen => seen.kind == :shaft and seen.source.first_entry().cable == last.cable
  )
  if overrun == 0 or not ends_at_shaft or aligned_run.run.is_pinned_at(last.cable) { return none }
  "it ends at a shaft, {metres(-overrun)} m short of {shaft}. If that's the same one, pin it."
}
