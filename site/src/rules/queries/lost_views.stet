// The queries about a lost view, which say how long it was taken to last. blind_spots.stet works
// that out.
import ../aligned_run { AlignedRun }
import ../blind_spots { view_lost_until }
import ../buried_marks { has_leftover_finish, has_leftover_start }
import ../distance { Span, metres }
import ../entry { Entry }
import ../observation { Observation }

// A mark that's left over in a lost view's remark takes it to that end of the log.
pub fn leftover_marks(aligned_run: AlignedRun) -> List<Text> {
  var texts = List<Text>()
  for i, entry in aligned_run.log.entries {
    if aligned_run.kinds[i] != :view_lost { continue }
    for (is_left_over, mark, effect) in [
      (has_leftover_finish(entry), "finish", "be lost from the beginning"),
      (has_leftover_start(entry), "start", "stay lost until the end"),
    ] {
      if not is_left_over { continue }
      texts.push(
        "the remark in line {entry.line} may have a {mark} mark, so the view is taken to {effect} of the log. "
          + "If it is one, give it a line where it comes straight after the code. If not, reword it."
      )
    }
  }

  texts
}

// This is none unless `seen` is a lost view with no mark, or with a finish that's only a guess.
pub fn assumed_end(aligned_run: AlignedRun, seen: Observation) -> Text? {
  if seen.kind != :view_lost { return none }
  match seen.source {
    :single(entry) => stays_lost(aligned_run, entry)
    :joined(_, finish) if finish.mark is :finish(_, :guess) => stays_lost(aligned_run, finish)
    :unstarted(finish) if finish.mark is :finish(_, :guess) =>
      "{finish.code} on line {finish.line} has no start, and may not be a finish. So it's taken "
        + "from the beginning of the run, and also to mean that {stays_lost(aligned_run, finish)}"
    else => none
  }
}

fn stays_lost(aligned_run: AlignedRun, lost: Entry) -> Text {
  entries = aligned_run.log.entries
  until = entries[view_lost_until(entries, aligned_run.kinds, lost)]
  end: Text = if entries.last() == until { "the end of the log" } else { "line {until.line}" }
  span = aligned_run.placement.locate_span(Span.between(lost.cable, until.cable))
  "the view is lost on line {lost.line}, and is taken to stay lost until {end}, "
    + "at {metres(until.cable)} m of cable. In the tunnel, that's {span.text()}."
}
