// A log's lines as the rows of a table.
import fields
import ../rules/clock { ClockPosition }
import ../rules/codes { CodeBook, Kind }
import ../rules/distance { Distance }
import ../rules/entry { Entry }

pub data EntryRow {
  line: Size,
  cable: Distance,
  code: Text,
  kind: Kind,
  meaning: Text,
  clocks: List<ClockPosition>,
  remark: Text,
}

pub EntryRow is fields.Fields

pub fn entry_rows(entries: [Entry], crew: Str, book: CodeBook) -> List<EntryRow> {
  entries.map(entry => entry_row(entry, book.kind_of(crew, entry.code)))
}

pub fn entry_row(entry: Entry, kind: Kind) -> EntryRow {
  is_long = kind.can_be_long and entry.mark != :single
  EntryRow {
    line: entry.line,
    cable: entry.cable,
    code: entry.code,
    kind,
    meaning: if is_long { "{kind.label}, {entry.mark.text()}" } else { kind.label },
    clocks: if entry.clock is some(position) { [position] } else { [] },
    remark: entry.remark_on(kind),
  }
}
