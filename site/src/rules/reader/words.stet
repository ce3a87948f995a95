// A typed line may be written as a list, as in "5 CL, 3, S1, wet". That comma is no part of a code,
// an hour or a mark.
pub fn without_final_comma(word: Str) -> Str { word.strip_suffix(",") else word }
