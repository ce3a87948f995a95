// Splits a row into its cells.
import csv
import ./mistake { Mistake }

pub fn split_row(line: Str, separator: csv.Separator) -> List<Text> {
  // Crews write inches with a bare quotation mark.
  leniency = csv.Leniency { quotes: :allow_bare, trim_around_quotes: true }
  rows = csv.rows(csv.repair(line, separator, leniency), separator) catch _ {
    fail Mistake.bad_quotes
  }

  rows.flat_map(cells => cells.map(cell => "{cell.trim()}"))
}
