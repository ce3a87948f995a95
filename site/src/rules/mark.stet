// The marks with which a crew logs the two ends of a long defect.

// The number tells apart two defects that overlap, and is 0 if there's none.
pub type Mark = single | start(number: Int) | finish(number: Int, certainty: Certainty)

// A finish is a guess if it may be something else, such as the "end" of "end of pipe flooded".
pub type Certainty = sure | guess

// Where on its line a word was found.
pub type Setting =
  | own_cell
  | unknown_column
  | last_typed_word
  | earlier_typed_word
  | start_of_remark
  | inside_remark

// Reads "S", "S1", "F01", "start" or "end".
pub fn parse_mark(text: Str, setting: Setting) -> Mark? {
  word = text.lower_ascii()
  if word is "s" | "start" | "starts" | "begins" { return Mark.start(0) }
  if word is "f" | "finish" | "finishes" | "end" | "ends" {
    return Mark.finish(0, certainty_of(setting, word))
  }

  if word.strip_prefix("s") is some(number) { return Mark.start(try number.parse_digits(10)) }
  Mark.finish(try (try word.strip_prefix("f")).parse_digits(10), certainty_of(setting, word))
}

pub fn is_mark(text: Str) -> Bool { parse_mark(text, :own_cell) is not none }

// In "CU end section flooded", a plain word may just as well begin the remark. A finish inside a
// remark is sure, since it counts only if it has a partner.
table certainty_of(setting: Setting, word: Str) -> Certainty {
  :unknown_column or :start_of_remark     | _                                         => :guess
  :earlier_typed_word                     | "end" or "ends" or "finish" or "finishes" => :guess
  :earlier_typed_word or :last_typed_word | _                                         => :sure
  :own_cell or :inside_remark             | _                                         => :sure
}

pub table Mark.text(self) -> Text {
  :single            => ""
  :start(0)          => "start"
  :start(number)     => "start {number}"
  :finish(0, _)      => "finish"
  :finish(number, _) => "finish {number}"
}
