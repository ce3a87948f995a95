// What the engineer should look into. Wherever the page has had to assume something, it says so
// here.
import unicode
import ./aligned_run { AlignedRun }
import ./alignment { Alignment }
import ./blind_spots { view_lost_until }
import ./buried_marks { has_leftover_finish, has_leftover_start }
import ./distance { Span, metres }
import ./entry { Entry }
import ./observation { Observation }
import ./project { Tunnel }
import ./tie_text { cause_text, tie_name }
import ./ties { Fault }

// Where a query can be settled.
pub type Remedy = codes | run(id: Text)

pub data Query { text: Text, remedy: Remedy }

pub fn list_queries(alignment: Alignment) -> List<Query> {
  var all = List<Query>()
  if alignment.fault is some(fault) { all.push(about_ties(alignment.tunnel, fault)) }
  for aligned_run in alignment.runs {
    if about_codes(aligned_run) is some(text) {
      all.push(Query { text: "{aligned_run.title()}: {text}", remedy: :codes })
    }

    for text in about_run(alignment.tunnel, aligned_run) {
      all.push(Query { text: "{aligned_run.title()}: {text}", remedy: :run(aligned_run.run.id) })
    }
  }

  all
}

fn about_ties(tunnel: Tunnel, fault: Fault) -> Query {
  text =
    "The tie between {tie_name(tunnel, fault.tie)} can't hold: {cause_text(tunnel, fault.cause)}. "
      + "Until that's settled, all this tunnel's ties are set aside, and its runs are placed by their pins alone."
  match fault.cause {
    :crosses(id) | :overstretches(id, _, _) => Query { text, remedy: :run(id) }
    else => Query { text, remedy: :run(fault.tie.one.run_id) }
  }
}

fn about_codes(aligned_run: AlignedRun) -> Text? {
  unmapped = aligned_run.observations.filter(seen => seen.kind == :unmapped)
  codes = Set.of(unmapped.map(seen => seen.source.first_entry().code)).keys()
  if codes.is_empty() { return none }
  "no meaning is known for {codes.sorted().join(", ")}, so the pipe nearby is unconfirmed."
}

fn about_run(tunnel: Tunnel, aligned_run: AlignedRun) -> List<Text> {
  general = [
    about_standing(tunnel, aligned_run),
    about_start(tunnel, aligned_run),
    about_end(tunnel, aligned_run),
    about_remarks(aligned_run),
    about_marks(aligned_run),
  ]
  general.filter_map(text => text)
    + about_columns(aligned_run)
    + about_lost_view_marks(aligned_run)
    + aligned_run.observations.filter_map(seen => about_observation(aligned_run, seen))
}

fn about_standing(tunnel: Tunnel, aligned_run: AlignedRun) -> Text? {
  reason: Text = match aligned_run.standing {
    :trusted => return none
    :unreadable => "line {aligned_run.log.bad_lines[0].line} can't be read"
    :pins_cross => "its pins are out of order, and are being ignored"
    :too_long => "its log is longer than slip can explain, and no line is pinned to the far shaft"
    :hides_gap => "it has an abandonment, a lost view or another gap beyond {tunnel.shaft(aligned_run.run.from.opposite).name}. "
      + "Pin it to that shaft, or to a landmark if the camera didn't get there"
    :overstretched(leg) => "its pins stretch {leg.cable.text()} of cable by {leg.stretch_text()}, and its limit is {aligned_run.run.slip_limit}%"
  }

  "{reason}. None of this run counts as surveyed until that's settled."
}

fn about_start(tunnel: Tunnel, aligned_run: AlignedRun) -> Text? {
  first = try aligned_run.log.entries.first()
  offset = aligned_run.placement.scale.offset_at(first.cable)
  shaft = tunnel.shaft(aligned_run.run.from).name
  if offset < 0 {
    return "it begins {metres(-offset)} m outside {shaft}. Those lines are put at the shaft."
  }

  if offset == 0 or aligned_run.run.is_pinned_at(first.cable) { return none }
  "it begins {metres(offset)} m from {shaft}. If the counter wasn't zeroed, pin its first line to the shaft."
}

fn about_end(tunnel: Tunnel, aligned_run: AlignedRun) -> Text? {
  last = try aligned_run.log.entries.last()
  overrun = aligned_run.placement.scale.offset_at(last.cable) - tunnel.length
  shaft = tunnel.shaft(aligned_run.run.from.opposite).name
  if overrun > 0 {
    return "it ends {metres(overrun)} m beyond {shaft}. Those lines are put at the shaft."
  }

  ends_at_shaft = aligned_run.observations.any(
    seen => seen.kind == :shaft and seen.source.first_entry().cable == last.cable
  )
  if overrun == 0 or not ends_at_shaft or aligned_run.run.is_pinned_at(last.cable) { return none }
  "it ends at a shaft, {metres(-overrun)} m short of {shaft}. If that's the same one, pin it."
}

fn about_remarks(aligned_run: AlignedRun) -> Text? {
  if not aligned_run.placement.is_reversed { return none }
  lines = aligned_run.log.entries
    .filter(entry => names_a_side(entry.remark.text()))
    .map(entry => "{entry.line}")
  if lines.is_empty() { return none }
  "remarks aren't mirrored, so the side named in line {lines.join(", ")} is as the camera saw it."
}

fn names_a_side(remark: Str) -> Bool {
  remark.lower_ascii().words().list().any(word => {
    word.starts_with("left") or word.starts_with("right") or word.contains("clock")
  })
}

fn about_marks(aligned_run: AlignedRun) -> Text? {
  var lines = List<Text>()
  for i, entry in aligned_run.log.entries {
    if not aligned_run.kinds[i].is_defect() { continue }
    if has_leftover_start(entry) or has_leftover_finish(entry) { lines.push("{entry.line}") }
  }

  if lines.is_empty() { return none }
  "the remark in line {lines.join(", ")} may have a start or finish mark, which isn't counted. "
    + "If it is one, give it a line where it comes straight after the code."
}

fn about_columns(aligned_run: AlignedRun) -> List<Text> {
  var titles = Set<Text>()
  for i, entry in aligned_run.log.entries {
    if not (aligned_run.kinds[i].is_defect() or aligned_run.kinds[i] == :view_lost) { continue }
    for title in entry.remark.titles() { titles.add(title) }
  }

  titles.keys().filter(title => names_an_extent(title)).map(title => {
    "the column titled {title} may hold a defect's extent, but its cells were taken as remarks, "
      + "where only a mark such as S1 counts. If it does, give each long defect a start line and a "
      + "finish line. If not, retitle it."
  })
}

// A word is a run of letters, so End(m) has one of these and Bend doesn't.
fn names_an_extent(title: Str) -> Bool {
  var spaced = ""
  for character in title.lower_ascii().chars {
    spaced.push_char(if unicode.is_letter(character) { character } else { ' ' })
  }

  spaced.words().list().any(word => word is "start" | "finish" | "end")
}

fn about_lost_view_marks(aligned_run: AlignedRun) -> List<Text> {
  var texts = List<Text>()
  for i, entry in aligned_run.log.entries {
    if aligned_run.kinds[i] != :view_lost { continue }
    if has_leftover_finish(entry) {
      texts.push(about_counted_mark(entry, "finish", "be lost from the beginning"))
    }

    if has_leftover_start(entry) {
      texts.push(about_counted_mark(entry, "start", "stay lost until the end"))
    }
  }

  texts
}

fn about_counted_mark(entry: Entry, mark: Str, effect: Str) -> Text {
  "the remark in line {entry.line} may have a {mark} mark, so the view is taken to {effect} of the log. "
    + "If it is one, give it a line where it comes straight after the code. If not, reword it."
}

fn about_observation(aligned_run: AlignedRun, seen: Observation) -> Text? {
  match seen.source {
    :unfinished(start) =>
      "{start.code} on line {start.line} has no finish, so it's taken to the end of the run."
    :unstarted(finish) if seen.kind == :view_lost and finish.mark is :finish(_, :guess) =>
      "{finish.code} on line {finish.line} has no start, and may not be a finish. So it's taken "
        + "from the beginning of the run, and also to mean that {about_lost_view(aligned_run, finish)}"
    :unstarted(finish) => "{finish.code} on line {finish.line} has no start, so it's taken from the beginning of the run."
    :joined(_, finish) if seen.kind == :view_lost and finish.mark is :finish(_, :guess) =>
      about_lost_view(aligned_run, finish)
    :single(entry) if seen.kind == :view_lost => about_lost_view(aligned_run, entry)
    else => none
  }
}

fn about_lost_view(aligned_run: AlignedRun, lost: Entry) -> Text {
  entries = aligned_run.log.entries
  until = entries[view_lost_until(entries, aligned_run.kinds, lost)]
  end: Text = if entries.last() == until { "the end of the log" } else { "line {until.line}" }
  span = aligned_run.placement.locate_span(Span.between(lost.cable, until.cable))
  "the view is lost on line {lost.line}, and is taken to stay lost until {end}, "
    + "at {metres(until.cable)} m of cable. In the tunnel, that's {span.text()}."
}
