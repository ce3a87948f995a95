// One line of a crew's log, just as the camera met it.
import ./clock { ClockPosition }
import ./codes { Kind }
import ./distance { Distance }
import ./mark { Mark }
import ./remark { Remark }

pub data Entry {
  line: Size = 1,
  cable: Distance,
  code: Text,
  clock: ClockPosition? = none,
  mark: Mark = :single,
  remark: Remark = Remark.of_cells([]),

  // The first mark inside the remark of a line that has no other. It becomes the line's mark if it
  // turns out to have a partner.
  buried_mark: Mark = :single,
}

// What can't be long has no mark, so the S4 of "MH S4" is part of its remark.
pub fn Entry.remark_on(self, kind: Kind) -> Text {
  if kind.can_be_long { @remark.text() } else { @remark.text_with_mark() }
}
