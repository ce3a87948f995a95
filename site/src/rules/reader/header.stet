// A sheet's header, which says what each of its columns holds.
import csv
import ../distance
import ./cells { split_row }

// Crews put other things under a title such as At, so a `maybe` column's cell can be a remark.
pub type Column =
  | cable
  | cable_end(title: Text)
  | code
  | clock
  | clock_end
  | maybe_clock(title: Text)
  | maybe_clock_end(title: Text)
  | mark
  | remark
  | other(title: Text)

pub data Header { columns: List<Column>, separator: csv.Separator }

table column_titled(title: Str) -> Column? {
  "distance" or "dist" or "cable" or "reading" or "counter" or "metres" or "m" => :cable
  "code" or "defect" or "defect code" or "obs" => :code
  "clock" or "clock at" or "clock from" or "o'clock" => :clock
  "clock to"                                   => :clock_end
  "cd" or "cont" or "continuous" or "s/f" or "mark" => :mark
  "remark" or "remarks" or "note" or "notes" or "comment" or "comments" => :remark
  else                                         => none
}

// This is none unless the line is a header.
pub fn read_header(line: Str) -> Header? {
  separator = csv.guess_separator(line)
  titles = split_row(line, separator) catch _ { return none }
  if titles.any(title => distance.parse(title) is not none) { return none }
  var columns = List<Column>()
  for title in titles {
    name = title.lower_ascii()
    follows_clock = columns.last() is some(:clock | :maybe_clock(_))

    // "At (m)" and "To (m)" hold distances, so these titles are matched with their unit left on.
    columns.push(match name {
      "at" | "at/from" | "clock position" => :maybe_clock(title)
      "to" if follows_clock => :maybe_clock_end(title)
      "to (m)" | "to(m)" => :cable_end(title)
      else => column_titled(name.replace("(m)", "").trim()) else Column.other(title)
    })
  }

  if columns.has(:cable) and columns.has(:code) { Header { columns, separator } } else { none }
}

// A row's cells in the columns of one kind, apart from those that are empty.
pub fn Header.cells_under(self, column: Column, cells: [Text]) -> List<Text> {
  var found = List<Text>()
  for i, cell in cells {
    if @columns.get(i) == column and not cell.is_empty() { found.push(cell) }
  }

  found
}
