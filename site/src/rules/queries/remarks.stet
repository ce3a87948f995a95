// The queries about remarks, which the page shows as they were written, though they may say more.
import unicode
import ../aligned_run { AlignedRun }
import ../buried_marks { has_leftover_finish, has_leftover_start }

pub fn queries(aligned_run: AlignedRun) -> List<Text> {
  [unmirrored_sides(aligned_run), marks_left_on_defects(aligned_run)].filter_map(text => text)
    + extent_columns(aligned_run)
}

fn unmirrored_sides(aligned_run: AlignedRun) -> Text? {
  if not aligned_run.placement.is_reversed { return none }
  lines = aligned_run.log.entries
    .filter(entry => names_a_side(entry.remark.text()))
    .map(entry => "{entry.line}")
  if lines.is_empty() { return none }
  "remarks aren't mirrored, so the side named in line {lines.join(", ")} is as the camera saw it."
}

fn names_a_side(remark: Str) -> Bool {
  remark.lower_ascii().words().list().any(word => {
    word.starts_with("left") or word.starts_with("right") or word.contains("clock")
  })
}

fn marks_left_on_defects(aligned_run: AlignedRun) -> Text? {
  var lines = List<Text>()
  for i, entry in aligned_run.log.entries {
    if not aligned_run.kinds[i].is_defect() { continue }
    if has_leftover_start(entry) or has_leftover_finish(entry) { lines.push("{entry.line}") }
  }

  if lines.is_empty() { return none }
  "the remark in line {lines.join(", ")} may have a start or finish mark, which isn't counted. "
    + "If it is one, give it a line where it comes straight after the code."
}

fn extent_columns(aligned_run: AlignedRun) -> List<Text> {
  var titles = Set<Text>()
  for i, entry in aligned_run.log.entries {
    if not (aligned_run.kinds[i].is_defect() or aligned_run.kinds[i] == :view_lost) { continue }
    for title in entry.remark.titles() { titles.add(title) }
  }

  titles.keys().filter(title => names_an_extent(title)).map(title => {
    "the column titled {title} may hold a defect's extent, but its cells were taken as remarks, "
      + "where only a mark such as S1 counts. If it does, give each long defect a start line and a "
      + "finish line. If not, retitle it."
  })
}

// A word is a run of letters, so End(m) has one of these and Bend doesn't.
fn names_an_extent(title: Str) -> Bool {
  var spaced = ""
  for character in title.lower_ascii().chars {
    spaced.push_char(if unicode.is_letter(character) { character } else { ' ' })
  }

  spaced.words().list().any(word => word is "start" | "finish" | "end")
}
