// Finds a clock position that takes several cells or words.
import ../clock { ClockPosition }
import ../mark { is_mark }
import ./sizes { could_be_unit, is_unit }
import ./words { without_final_comma }

pub fn join_hours(hours: [Text]) -> ClockPosition? { clock.parse(hours.join("-")) }

// The arc that these cells begin with, since a coding sheet has a box for each of its hours.
pub fn arc_in_two_cells(cells: [Text]) -> ClockPosition? {
  [from, to, ..] = cells else return none
  if could_be_unit(cells.get(2) else "") { none } else { join_hours([from, to]) }
}

// The clock position that these words begin with, and how many words it takes.
pub fn leading_clock(words: [Text]) -> (ClockPosition, Size)? {
  (position, first_end) = try leading_position(words)
  (_, count) = leading_position(words[first_end..]) else return (position, first_end)
  end = first_end + count
  (from, to, rest) = (words[..first_end], words[first_end..end], words[end..])
  arc = join_hours([from.join(" "), without_final_comma(to.join(" "))])
    else return (position, first_end)

  // The second of two hours may really begin the remark, as in "3 2 cracks" or "03 10 MM wide".
  have_two_digits = from is [hour] and hour.size == 2 and without_final_comma(to[0]).size == 2
  end_the_line = rest.is_empty() or (rest is [last] and is_mark(without_final_comma(last)))
  is_arc = end_the_line or (have_two_digits and not could_be_unit(up_to_separator(rest[0])))
  if is_arc { (arc, end) } else { (position, first_end) }
}

// The same, for a position that could go in one cell. The longest is "10 to 2 o'clock". A number
// that's followed by a unit is a size, as in "3 mm wide".
fn leading_position(words: [Text]) -> (ClockPosition, Size)? {
  for count in reverse 1..=min(4, words.size) {
    position = clock.parse(without_final_comma(words[..count].join(" "))) else continue
    is_size = is_unit(up_to_separator(words.get(count) else ""))
    return if is_size { none } else { (position, count) }
  }

  none
}

// A comma or a semicolon ends a typed word even with no space after it, as in "5 mm,wet".
fn up_to_separator(word: Str) -> Str { word.cut(',').0.cut(';').0 }
