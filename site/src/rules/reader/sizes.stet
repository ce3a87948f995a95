// The units that make the number before them a size, and not an hour.
import unicode

pub fn is_unit(word: Str) -> Bool {
  without_final_punctuation(word) is "mm" | "cm" | "m" | "inch" | "inches" | "%"
}

// This only decides about an arc's second hour, so it can take in words that have other meanings
// too.
pub fn could_be_unit(word: Str) -> Bool {
  plain = without_final_punctuation(word).lower_ascii()
  is_unit(plain)
    or plain is "millimetres" | "centimetres" | "metres" | "ft" | "percent" | "deg" | "degrees"
}

// Any punctuation can end a unit, as in "5 mm.", apart from the % that is one.
fn without_final_punctuation(word: Str) -> Str {
  unicode.split_suffix_where(word, it => it != '%' and unicode.is_punctuation_or_symbol(it)).0
}
