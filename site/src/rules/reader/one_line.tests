// Reads a log that has one entry, for the tests of how a line is read.
import ../clock { ClockPosition }
import ../distance { Distance }
import ../log { read }
import ../mark { Mark }

// What a line says, whatever its layout.
pub data Line {
  cable: Distance,
  code: Text,
  clock: ClockPosition? = none,
  mark: Mark = :single,
  remark: Text = "",
}

pub fn only_line(text: Str) -> Line {
  log = read(text)
  expect log.bad_lines == [] and log.entries.size == 1
  entry = log.entries[0]
  Line {
    cable: entry.cable,
    code: entry.code,
    clock: entry.clock,
    mark: entry.mark,
    remark: entry.remark.text(),
  }
}

pub fn clock_and_remark(text: Str) -> (Text, Text) {
  line = only_line(text)
  (line.clock.map(position => position.text()) else "", line.remark)
}
