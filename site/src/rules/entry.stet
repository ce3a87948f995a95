// One line of a crew's log, just as the camera met it.
import ./clock { ClockPosition }
import ./codes { Kind }
import ./distance { Distance }

// A long defect is logged twice. The number tells apart two that overlap, and is 0 if there's none.
pub type Mark = single | start(number: Int) | finish(number: Int)

// A finish is guessed if it may be something else, such as the "end" of "end of pipe flooded". That
// flag only matters if the line's mark is a finish.
pub data Entry {
  line: Size = 1,
  cable: Distance,
  code: Text,
  clock: ClockPosition? = none,
  mark: Mark = :single,
  is_finish_guessed: Bool = false,
  remark: Text = "",

  // This is none unless the mark was taken out of the remark.
  remark_with_mark: Text? = none,

  // A cell in an unknown column is shown after that column's title. These are the titles, and the
  // remark without them, which is none if there aren't any.
  titles: List<Text> = [],
  remark_without_titles: Text? = none,
}

// What the crew wrote on this line. Marks are looked for here, since no word of a title is one.
pub fn Entry.own_words(self) -> Str { @remark_without_titles else @remark }

// What can't be long has no mark, so the S4 of "MH S4" is part of its remark.
pub fn Entry.remark_on(self, kind: Kind) -> Text {
  if kind.can_be_long { @remark } else { @remark_with_mark else @remark }
}

// Reads "S", "S1", "F01", "start" or "end".
pub fn parse_mark(text: Str) -> Mark? {
  word = text.lower_ascii()
  if word is "s" | "start" | "starts" | "begins" { return Mark.start(0) }
  if word is "f" | "finish" | "finishes" | "end" | "ends" { return Mark.finish(0) }
  if word.strip_prefix("s") is some(number) { return Mark.start(try number.parse_digits(10)) }
  Mark.finish(try (try word.strip_prefix("f")).parse_digits(10))
}

pub table Mark.text(self) -> Text {
  :single         => ""
  :start(0)       => "start"
  :start(number)  => "start {number}"
  :finish(0)      => "finish"
  :finish(number) => "finish {number}"
}
