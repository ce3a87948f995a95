// Why a line of a log is refused, and what to do about it.

pub table Mistake | advice: Str {
  no_reading      | "Begin with a cable reading in metres, such as 12.4, or with # and a space for a comment."
  sheet_error     | "A spreadsheet has left an error here. Put the cable reading in its place."
  no_code         | "Put a code, such as CL, after the reading."
  bad_clock       | "A clock position is an hour from 1 to 12, or two of them, such as 10-2."
  bad_mark        | "Mark the start of a long defect as S1, and its finish as F1."
  two_marks       | "Two cells could be the start or finish mark. Title just one column CD."
  two_values      | "This row has two distances or two codes. Retitle a column. A long defect takes a start line and a finish line."
  bad_quotes      | "A quotation mark opens here and isn't closed."
  goes_back       | "This reading is less than the one before it. Check both for a slip."
}
