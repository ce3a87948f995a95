// Reads a line that's typed with spaces. Its reading and its code come first, then any clock
// position and mark, and the rest is its remark.
import ../entry { Entry }
import ../mark { Setting, parse_mark }
import ../remark { Piece, Remark }
import ./hours { leading_clock }
import ./new_entry { begin_plain_entry, with_mark_from_remark }
import ./words { without_final_comma }

pub fn read_typed_line(line: Str) -> Entry {
  var words: List<Text> = line.words().list().map(word => "{word}")
  if words.size > 2 and words[1] == "m" { _ = words.remove(1) }
  var entry = begin_plain_entry(words), pieces = List<Piece>(), next = 2
  while next < words.size {
    is_phrase = words.get(next + 1) == "of"
    setting: Setting = if next == words.size - 1 { :last_typed_word } else { :earlier_typed_word }
    if entry.mark == :single
        and not is_phrase
        and parse_mark(without_final_comma(words[next]), setting) is some(mark) {
      entry.mark = mark
      pieces.push(Piece { text: words[next], is_mark: true })
      next += 1
    } else if entry.clock is none and leading_clock(words[next..]) is some((position, count)) {
      entry.clock = position
      next += count
    } else {
      break
    }
  }

  if next < words.size { pieces.push(Piece { text: words[next..].join(" ") }) }
  with_mark_from_remark(Entry { ..entry, remark: Remark.of_words(pieces) })
}
