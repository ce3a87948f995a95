// Reads a row that's under a header.
import ../distance
import ../entry { Entry }
import ../mark { Setting, is_mark, parse_mark }
import ../remark { Piece, Remark }
import ./cells { split_row }
import ./header { Column, Header }
import ./hours { join_hours }
import ./mistake { Mistake }
import ./new_entry { begin_entry, with_mark_from_remark }

pub fn read_sheet_row(line: Str, header: Header) -> Entry {
  var readings = List<Text>(), code = "", marks = List<Text>(), pieces = List<Piece>()
  columns = header.columns
  cells = split_row(line, header.separator)

  // These cells have to be a clock position, so a `maybe` column only fills in what they leave out.
  var from = header.cells_under(:clock, cells), to = header.cells_under(:clock_end, cells)
  for i, cell in cells {
    if cell.is_empty() { continue }
    match columns.get(i) else Column.remark {
      :cable => if not readings.has(cell) { readings.push(cell) }
      :code => if code.is_empty() { code = cell } else { pieces.push(Piece { text: cell }) }
      :clock | :clock_end => {}
      :maybe_clock(_) if from.is_empty() and can_start_arc(cell, to) => from.push(cell)
      :maybe_clock_end(_) if to.is_empty() and can_end_arc(from, cells[i - 1], cell) =>
        to.push(cell)
      :mark => {
        marks.push(cell)
        pieces.push(Piece { text: cell, is_mark: true })
      }
      :remark => pieces.push(Piece { text: cell })
      :other(title) | :cable_end(title) | :maybe_clock(title) | :maybe_clock_end(title) => {
        is_own_mark = not columns.has(:mark) and is_mark(cell)
        if is_own_mark { marks.push(cell) }
        pieces.push(Piece { text: cell, title, is_mark: is_own_mark })
      }
    }
  }

  [reading, ..] = readings else fail Mistake.no_reading
  var entry = begin_entry(reading, code)
  for i, cell in cells {
    if contradicts(entry, columns.get(i) else Column.remark, cell) { fail Mistake.two_values }
  }

  if marks.first() is some(mark) {
    if marks.any(other => other != mark) { fail Mistake.two_marks }
    setting: Setting = if columns.has(:mark) { :own_cell } else { :unknown_column }
    entry.mark = parse_mark(mark, setting) else fail Mistake.bad_mark
  }

  hours = from + to
  if not hours.is_empty() { entry.clock = join_hours(hours) else fail Mistake.bad_clock }
  pieces.extend(readings[1..].map(text => Piece { text }))
  with_mark_from_remark(Entry { ..entry, remark: Remark.of_cells(pieces) }, cells)
}

// Whether a cell gives the entry another distance or another code.
fn contradicts(entry: Entry, column: Column, cell: Str) -> Bool {
  match column {
    :code => not cell.is_empty() and cell.upper_ascii() != entry.code
    :cable | :cable_end(_) => {
      if distance.parse(cell) is some(cable) { return cable != entry.cable }

      // A formula's result can have more decimals than a reading may.
      cell.to_float() is some(metres) and (metres * 100.0 - F64(entry.cable)).abs() > 0.5
    }
    else => false
  }
}

fn can_start_arc(cell: Text, to: [Text]) -> Bool { join_hours([cell] + to) is not none }

// A cell under To belongs with its neighbour, so it can't end an arc that another column began.
fn can_end_arc(from: [Text], neighbour: Str, cell: Text) -> Bool {
  from.all(hour => hour == neighbour) and join_hours(from + [cell]) is not none
}
