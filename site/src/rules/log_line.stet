// Reads one line of a log. It may be typed with spaces, or be a row from a spreadsheet.
import csv
import unicode
import ./buried_marks { marks_in }
import ./clock { ClockPosition }
import ./distance
import ./entry { Entry }
import ./mark { Mark, Setting, is_mark, parse_mark }
import ./reader/cells { split_row }
import ./reader/comments { has_unnumbered_hash }
import ./reader/header { Column, Header }
import ./reader/mistake { Mistake }
import ./remark { Piece, Remark }

pub fn read_under_header(line: Str, header: Header) -> Entry {
  var readings = List<Text>(), code = "", marks = List<Text>(), pieces = List<Piece>()
  columns = header.columns
  cells = split_row(line, header.separator)

  // These cells have to be a clock position, so a `maybe` column only fills in what they leave out.
  var from = header.cells_under(:clock, cells), to = header.cells_under(:clock_end, cells)
  for i, cell in cells {
    if cell.is_empty() { continue }
    match columns.get(i) else Column.remark {
      :cable => if not readings.has(cell) { readings.push(cell) }
      :code => if code.is_empty() { code = cell } else { pieces.push(Piece { text: cell }) }
      :clock | :clock_end => {}
      :maybe_clock(_) if from.is_empty() and can_start_arc(cell, to) => from.push(cell)
      :maybe_clock_end(_) if to.is_empty() and can_end_arc(from, cells[i - 1], cell) =>
        to.push(cell)
      :mark => {
        marks.push(cell)
        pieces.push(Piece { text: cell, is_mark: true })
      }
      :remark => pieces.push(Piece { text: cell })
      :other(title) | :cable_end(title) | :maybe_clock(title) | :maybe_clock_end(title) => {
        is_own_mark = not columns.has(:mark) and is_mark(cell)
        if is_own_mark { marks.push(cell) }
        pieces.push(Piece { text: cell, title, is_mark: is_own_mark })
      }
    }
  }

  [reading, ..] = readings else fail Mistake.no_reading
  var entry = begin_entry(reading, code)
  for i, cell in cells {
    if contradicts(entry, columns.get(i) else Column.remark, cell) { fail Mistake.two_values }
  }

  if marks.first() is some(mark) {
    if marks.any(other => other != mark) { fail Mistake.two_marks }
    setting: Setting = if columns.has(:mark) { :own_cell } else { :unknown_column }
    entry.mark = parse_mark(mark, setting) else fail Mistake.bad_mark
  }

  hours = from + to
  if not hours.is_empty() { entry.clock = join_hours(hours) else fail Mistake.bad_clock }
  pieces.extend(readings[1..].map(text => Piece { text }))
  entry.remark = Remark.of_cells(pieces)
  look_for_mark_in_remark(edit entry, cells)
  entry
}

// Whether a cell gives the entry another distance or another code.
fn contradicts(entry: Entry, column: Column, cell: Str) -> Bool {
  match column {
    :code => not cell.is_empty() and cell.upper_ascii() != entry.code
    :cable | :cable_end(_) => {
      if distance.parse(cell) is some(cable) { return cable != entry.cable }

      // A formula's result can have more decimals than a reading may.
      cell.to_float() is some(metres) and (metres * 100.0 - F64(entry.cable)).abs() > 0.5
    }
    else => false
  }
}

fn can_start_arc(cell: Text, to: [Text]) -> Bool { join_hours([cell] + to) is not none }

// A cell under To belongs with its neighbour, so it can't end an arc that another column began.
fn can_end_arc(from: [Text], neighbour: Str, cell: Text) -> Bool {
  from.all(hour => hour == neighbour) and join_hours(from + [cell]) is not none
}

fn join_hours(hours: [Text]) -> ClockPosition? { clock.parse(hours.join("-")) }

// With no header, a line has its reading and its code, and then any of the rest.
pub fn read_plain(line: Str) -> Entry {
  separator = separator_after_reading(line) else return read_words(line)
  cells = split_row(line, separator)
  var entry = begin_plain_entry(cells), pieces = List<Piece>(), next = 2
  while next < cells.size {
    cell = cells[next]
    is_size = is_unit(cells.get(next + 1) else "")
    if entry.mark == :single and parse_mark(cell, :own_cell) is some(mark) {
      entry.mark = mark
      pieces.push(Piece { text: cell, is_mark: true })
    } else if entry.clock is none and arc_in_two_cells(cells[next..]) is some(arc) {
      entry.clock = arc
      next += 1
    } else if entry.clock is none and not is_size and clock.parse(cell) is some(position) {
      entry.clock = position
    } else if not cell.is_empty() {
      pieces.push(Piece { text: cell })
    }

    next += 1
  }

  entry.remark = Remark.of_cells(pieces)
  look_for_mark_in_remark(edit entry, cells)
  entry
}

// The arc that these cells begin with, since a coding sheet has a box for each of its hours.
fn arc_in_two_cells(cells: [Text]) -> ClockPosition? {
  [from, to, ..] = cells else return none
  if could_be_unit(cells.get(2) else "") { none } else { join_hours([from, to]) }
}

fn read_words(line: Str) -> Entry {
  var words: List<Text> = line.words().list().map(word => "{word}")
  if words.size > 2 and words[1] == "m" { _ = words.remove(1) }
  var entry = begin_plain_entry(words), pieces = List<Piece>(), next = 2
  while next < words.size {
    is_phrase = words.get(next + 1) == "of"
    setting: Setting = if next == words.size - 1 { :last_typed_word } else { :earlier_typed_word }
    if entry.mark == :single
        and not is_phrase
        and parse_mark(bare(words[next]), setting) is some(mark) {
      entry.mark = mark
      pieces.push(Piece { text: words[next], is_mark: true })
      next += 1
    } else if entry.clock is none and leading_clock(words[next..]) is some((position, count)) {
      entry.clock = position
      next += count
    } else {
      break
    }
  }

  if next < words.size { pieces.push(Piece { text: words[next..].join(" ") }) }
  entry.remark = Remark.of_words(pieces)
  look_for_mark_in_remark(edit entry)
  entry
}

// The clock position that these words begin with, and how many words it takes.
fn leading_clock(words: [Text]) -> (ClockPosition, Size)? {
  (position, first_end) = try leading_position(words)
  (_, count) = leading_position(words[first_end..]) else return (position, first_end)
  end = first_end + count
  (from, to, rest) = (words[..first_end], words[first_end..end], words[end..])
  arc = join_hours([from.join(" "), bare(to.join(" "))]) else return (position, first_end)

  // The second of two hours may really begin the remark, as in "3 2 cracks" or "03 10 MM wide".
  have_two_digits = from is [hour] and hour.size == 2 and bare(to[0]).size == 2
  end_the_line = rest.is_empty() or (rest is [last] and is_mark(bare(last)))
  is_arc = end_the_line or (have_two_digits and not could_be_unit(before_comma(rest[0])))
  if is_arc { (arc, end) } else { (position, first_end) }
}

// The same, for a position that could go in one cell. The longest is "10 to 2 o'clock". A number
// that's followed by a unit is a size, as in "3 mm wide".
fn leading_position(words: [Text]) -> (ClockPosition, Size)? {
  for count in reverse 1..=min(4, words.size) {
    position = clock.parse(bare(words[..count].join(" "))) else continue
    is_size = is_unit(before_comma(words.get(count) else ""))
    return if is_size { none } else { (position, count) }
  }

  none
}

fn is_unit(word: Str) -> Bool {
  unpunctuated(word) is "mm" | "cm" | "m" | "inch" | "inches" | "%"
}

// This only decides about an arc's second hour, so it can take in words that have other meanings
// too.
fn could_be_unit(word: Str) -> Bool {
  plain = unpunctuated(word).lower_ascii()
  is_unit(plain)
    or plain is "millimetres" | "centimetres" | "metres" | "ft" | "percent" | "deg" | "degrees"
}

fn unpunctuated(word: Str) -> Str {
  unicode.split_suffix_where(word, it => it != '%' and unicode.is_punctuation_or_symbol(it)).0
}

// A comma or a semicolon ends a typed word even with no space after it, as in "5 mm,wet".
fn before_comma(word: Str) -> Str { word.cut(',').0.cut(';').0 }

fn bare(word: Str) -> Str { word.strip_suffix(",") else word }

fn begin_plain_entry(cells: [Text]) -> Entry {
  entry = begin_entry(cells.get(0) else "", bare(cells.get(1) else ""))

  // A number here is most likely the rest of a reading that was split at its decimal comma.
  if entry.code[0].is_digit() { fail Mistake.no_code }
  entry
}

fn begin_entry(reading: Str, code: Str) -> Entry {
  if has_unnumbered_hash(reading) { fail Mistake.sheet_error }
  cable = distance.parse(reading) else fail Mistake.no_reading
  if code.is_empty() { fail Mistake.no_code }
  Entry { cable, code: code.upper_ascii() }
}

// A remark such as "start of silt" counts as a mark, or the pipe after it would pass as sound. A
// mark that's further in, or after a title, is buried. `cells` are the row's, if the line is one.
fn look_for_mark_in_remark(edit entry: Entry, cells: [Text] = []) {
  if entry.mark != :single { return }
  words = entry.remark.own_words()
  if not entry.remark.begins_with_title() and leading_mark(words) is some(mark) {
    entry.mark = mark
    return
  }

  // A finish that begins a later cell needs a partner to count at all, and is no surer for that.
  begins_cell = cells.any(cell => leading_mark(cell) is some(:finish(_, _)))
  setting: Setting = if begins_cell { :start_of_remark } else { :inside_remark }
  entry.buried_mark = marks_in(words, setting: setting).first() else :single
}

fn leading_mark(text: Str) -> Mark? { parse_mark(bare(text.cut(' ').0), :start_of_remark) }

const digits = ascii_set("0123456789")
const reading_bytes = ascii_set("0123456789. m\"")

// What follows the reading says how a line is split, so a comma in a remark doesn't matter.
fn separator_after_reading(line: Str) -> csv.Separator? {
  var end = line.bytes.skip(0, digits)
  if line.bytes.get(end) == ',' and line.bytes.skip(end + 1, digits) > end + 1 { end += 1 }
  match try line.bytes.get(line.bytes.skip(end, reading_bytes)) {
    '\t' => '\t'
    ',' => ','
    ';' => ';'
    else => none
  }
}
