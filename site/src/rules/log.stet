// Reads a log that someone has pasted. The files in reader/ each do a part of reading one line.
import unicode
import ./buried_marks { with_pairs_marked }
import ./distance { Distance }
import ./entry { Entry }
import ./reader/comments { has_reading, is_empty_row, says_nothing }
import ./reader/header { Header, read_header }
import ./reader/mistake { Mistake }
import ./reader/plain_row { read_plain_row, separator_after_reading }
import ./reader/sheet_row { read_sheet_row }
import ./reader/typed_line { read_typed_line }

pub data BadLine { line: Size, mistake: Mistake }

pub type CableLog {
  pub readonly entries: List<Entry> = [],
  pub readonly bad_lines: List<BadLine> = [],
}
  claim every i in 1..@entries.size { @entries[i - 1].cable <= @entries[i].cable }
  claim every later, entry in @entries {
    every earlier in 0..later { @entries[earlier].line < entry.line }
  }

pub fn CableLog.has_entry_at(self, cable: Distance) -> Bool {
  @entries.any(entry => entry.cable == cable)
}

// Every line that says something is a header, an entry or a bad line.
pub spec fn CableLog.accounts_for(self, text: Str) -> Bool {
  opaque
  every i, line in lines_of(text) {
    says_nothing(line, header_over(lines_of(text), i))
      or read_header(line) is not none
      or @has_line(i + 1)
  }
}

// The last header before line `i` that isn't a comment.
spec fn header_over(lines: [Text], i: Int) -> Header? {
  require i <= lines.size

  if i <= 0 { return none }
  earlier = header_over(lines, i - 1)
  if says_nothing(lines[i - 1], earlier) { return earlier }
  read_header(lines[i - 1]) else earlier
}

spec fn CableLog.has_line(self, number: Int) -> Bool {
  (any entry in @entries { entry.line == number }) or any bad in @bad_lines { bad.line == number }
}

// Whatever else counts as a comment, a row that begins with a number such as #2 doesn't.
pub proof fn a_numbered_row_is_never_skipped(log: CableLog, text: Str, i: Size) {
  require log.accounts_for(text) and i < lines_of(text).size

  spec line = lines_of(text)[i]

  require line.trim().size >= 2 and line.trim()[0] == '#' and line.trim()[1].is_digit()

  claim read_header(line) is not none or log.has_line(i + 1)
}

// Nor does a line that has a number of metres in the reading's column, whatever it begins with.
pub proof fn a_row_with_a_reading_is_never_skipped(log: CableLog, text: Str, i: Size) {
  require log.accounts_for(text) and i < lines_of(text).size

  spec line = lines_of(text)[i]

  require not is_empty_row(line.bytes)
  require header_over(lines_of(text), i) is some(header) and has_reading(line, header)

  claim read_header(line) is not none or log.has_line(i + 1)
}

pub fn read(text: Str) -> CableLog {
  claim result.accounts_for(text)

  log = read_each_line(text)
  spec unpaired = log
  paired = CableLog { entries: with_pairs_marked(log.entries), bad_lines: log.bad_lines }

  // Pairing changes only marks, so each line is still there.
  prove every number: Int {
    if unpaired.has_line(number) { paired.has_line(number) }
  }

  paired
}

fn read_each_line(text: Str) -> CableLog {
  claim result.accounts_for(text)

  var log = CableLog {}
  var header: Header? = none
  lines = lines_of(text)
  for i, line in lines {
    // Each line so far is accounted for, going by the header that was over it.
    invariant header == header_over(lines, i)
    invariant every done in 0..i {
      says_nothing(lines[done], header_over(lines, done))
        or read_header(lines[done]) is not none
        or log.has_line(done + 1)
    }

    if says_nothing(line, header) { continue }
    if read_header(line) is some(found) {
      header = found
      continue
    }

    entry = read_line(line, header) catch mistake {
      log.bad_lines.push(BadLine { line: i + 1, mistake })
      continue
    }

    log.add(Entry { ..entry, line: i + 1 })
  }

  log
}

// Spreadsheets and word processors have line breaks and spaces of their own, which `lines` and
// `words` would take for part of a word.
pub fn lines_of(text: Str) -> List<Text> {
  var plain = ""
  for character in text.replace("\r\n", "\n").replace("\n\u{c}", "\n").chars {
    if character is '\r' | '\u{b}' | '\u{c}' | '\u{85}' | '\u{2028}' | '\u{2029}' {
      plain.push('\n')
    } else if unicode.category(character) == :space_separator {
      plain.push(' ')
    } else {
      plain.push_char(character)
    }
  }

  plain.lines().map(line => "{line}")
}

fn read_line(line: Str, header: Header?) -> Entry {
  if header is some(above) { return read_sheet_row(line, above) }
  trimmed = line.trim()
  match separator_after_reading(trimmed) {
    some(separator) => read_plain_row(trimmed, separator)
    none => read_typed_line(trimmed)
  }
}

// A reading that goes back is refused and not sorted into place. If 41.2 was typed as 412, sorting
// would have the camera see 370 m of tunnel that it never reached.
fn CableLog.add(edit self, take entry: Entry) {
  proved require every earlier in @entries { earlier.line < entry.line }

  if @entries.last() is some(last) and entry.cable < last.cable {
    @bad_lines.push(BadLine { line: entry.line, mistake: :goes_back })
  } else {
    @entries.push(entry)
  }
}
