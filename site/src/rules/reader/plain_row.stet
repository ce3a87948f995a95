// Reads a row that has no header. It has its reading and its code, and then any of the rest.
import csv
import ../clock
import ../entry { Entry }
import ../mark { parse_mark }
import ../remark { Piece, Remark }
import ./cells { split_row }
import ./hours { arc_in_two_cells }
import ./new_entry { begin_plain_entry, with_mark_from_remark }
import ./sizes { is_unit }

pub fn read_plain_row(line: Str, separator: csv.Separator) -> Entry {
  cells = split_row(line, separator)
  var entry = begin_plain_entry(cells), pieces = List<Piece>(), next = 2
  while next < cells.size {
    cell = cells[next]
    is_size = is_unit(cells.get(next + 1) else "")
    if entry.mark == :single and parse_mark(cell, :own_cell) is some(mark) {
      entry.mark = mark
      pieces.push(Piece { text: cell, is_mark: true })
    } else if entry.clock is none and arc_in_two_cells(cells[next..]) is some(arc) {
      entry.clock = arc
      next += 1
    } else if entry.clock is none and not is_size and clock.parse(cell) is some(position) {
      entry.clock = position
    } else if not cell.is_empty() {
      pieces.push(Piece { text: cell })
    }

    next += 1
  }

  with_mark_from_remark(Entry { ..entry, remark: Remark.of_cells(pieces) }, cells)
}

const digits = ascii_set("0123456789")
const reading_bytes = ascii_set("0123456789. m\"")

// What follows the reading says how a line is split, so a comma in a remark doesn't matter.
pub fn separator_after_reading(line: Str) -> csv.Separator? {
  var end = line.bytes.skip(0, digits)
  if line.bytes.get(end) == ',' and line.bytes.skip(end + 1, digits) > end + 1 { end += 1 }
  match try line.bytes.get(line.bytes.skip(end, reading_bytes)) {
    '\t' => '\t'
    ',' => ','
    ';' => ';'
    else => none
  }
}
