// Which lines of a log are skipped. The whole rule for # is here.
import ./cells { split_row }
import ./header { Column, Header, read_header }

// `header` is the last one above the line.
pub fn says_nothing(line: Str, header: Header?) -> Bool {
  claim if result and line.bytes.any(byte => byte.is_digit()) { line.trim().starts_with("#") }

  is_empty_row(line.bytes) or is_comment(line, header)
}

// A spreadsheet's empty row comes as just its separators.
pub fn is_empty_row(row: [u8]) -> Bool { row.all(byte => byte.is_space() or byte is ',' | ';') }

// A line that begins with # is a comment, unless it's part of a sheet in one of four ways.
fn is_comment(line: Str, header: Header?) -> Bool {
  has_unnumbered_hash(line.trim())
    and not begins_with_error(line.trim())
    and not (header is some(above) and has_reading(line, above))
    and not is_header_with_row_numbers(line)
}

// Whether the text begins with a # that isn't part of a number, such as a photo's #2.
pub fn has_unnumbered_hash(text: Str) -> Bool {
  text.starts_with("#") and text.bytes.get(1) is not some('0'..='9')
}

const separators = ascii_set("\t,;")

// A spreadsheet shows #REF! or the like for a broken formula, and ##### for a column that's too
// narrow. Such a row may be a defect.
fn begins_with_error(line: Str) -> Bool {
  end = line.bytes.find_in(separators) else return false
  cell = line.bytes[..end]
  is_named = not cell.has(' ') and (cell.ends_with("!") or cell.ends_with("?"))
  is_too_narrow = cell.size >= 3 and cell.all(byte => byte == '#')
  (cell == "#N/A" or is_named or is_too_narrow) and not is_empty_row(line.bytes[end..])
}

// Whether a line has a number of metres in the reading's column. A row with a mistake in it has to
// be refused and not skipped, so this takes any number, such as -1, and if a quotation mark isn't
// closed, it splits the row without them.
pub fn has_reading(line: Str, header: Header) -> Bool {
  cells = split_row(line, header.separator) catch _ {
    line.replace("\"", "").split(header.separator).list().map(cell => "{cell.trim()}")
  }

  header.cells_under(:cable, cells).any(cell => {
    cell.trim_suffix("m").trim().replace(",", ".").to_float() is not none
  })
}

// A sheet often numbers its rows, in a first column that's titled #.
fn is_header_with_row_numbers(line: Str) -> Bool {
  header = read_header(line) else return false
  header.columns.first_where(column => column != :other("")) == Column.other("#")
}
