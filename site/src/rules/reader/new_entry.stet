// The first step and the last in reading a line, which every layout shares.
import ../buried_marks { marks_in }
import ../distance
import ../entry { Entry }
import ../mark { Mark, Setting, parse_mark }
import ./comments { has_unnumbered_hash }
import ./mistake { Mistake }
import ./words { without_final_comma }

pub fn begin_entry(reading: Str, code: Str) -> Entry {
  if has_unnumbered_hash(reading) { fail Mistake.sheet_error }
  cable = distance.parse(reading) else fail Mistake.no_reading
  if code.is_empty() { fail Mistake.no_code }
  Entry { cable, code: code.upper_ascii() }
}

// With no header, the reading and the code are the first two cells or words.
pub fn begin_plain_entry(cells: [Text]) -> Entry {
  entry = begin_entry(cells.get(0) else "", without_final_comma(cells.get(1) else ""))

  // A number here is most likely the rest of a reading that was split at its decimal comma.
  if entry.code[0].is_digit() { fail Mistake.no_code }
  entry
}

// A remark such as "start of silt" counts as a mark, or the pipe after it would pass as sound. A
// mark that's further in, or after a title, is buried. `cells` are the row's, if the line is one.
pub fn with_mark_from_remark(take entry: Entry, cells: [Text] = []) -> Entry {
  if entry.mark != :single { return entry }
  words = entry.remark.own_words()
  if words.is_empty() { return entry }
  if not entry.remark.begins_with_title() and leading_mark(words) is some(mark) {
    return Entry { ..entry, mark }
  }

  if marks_in(words).is_empty() { return entry }

  // A finish that begins a later cell needs a partner to count at all, and is no surer for that.
  begins_cell = cells.any(cell => leading_mark(cell) is some(:finish(_, _)))
  setting: Setting = if begins_cell { :start_of_remark } else { :inside_remark }
  Entry { ..entry, buried_mark: marks_in(words, setting: setting).first() else :single }
}

fn leading_mark(text: Str) -> Mark? {
  parse_mark(without_final_comma(text.cut(' ').0), :start_of_remark)
}
