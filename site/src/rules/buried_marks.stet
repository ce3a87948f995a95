// Finds the starts and finishes that crews leave inside their remarks, as in "DES 5-7 10% S1". One
// alone may be the name of a shaft or a photo, so only a pair makes something long.
import ./entry { Entry }
import ./mark { Mark, Setting, parse_mark }
import ./pairing

// The marks that a remark seems to have, in order.
pub fn marks_in(remark: Str, setting: Setting = :inside_remark) -> List<Mark> {
  var marks = List<Mark>(), is_in_phrase = false
  for word in remark.lower_ascii().replace(",", ", ").words() {
    plain =
      word.bytes.filter(byte => byte is not '(' | ')' | '.' | ',' | ';' | ':' | '-').utf8_lossy()

    // "At end of pipe" says where something is, and not that it finishes.
    is_place = is_in_phrase and plain is "start" | "end" | "finish"
    if not is_place and parse_mark(plain, setting) is some(mark) { marks.push(mark) }
    is_in_phrase = word.bytes.last() is some('a'..='z')
  }

  marks
}

// Makes each buried mark its entry's own, if it has a partner.
pub fn with_pairs_marked(entries: [Entry]) -> List<Entry> {
  claim result.size == entries.size
  claim every i, entry in entries { result[i] == Entry { ..entry, mark: result[i].mark } }
  claim every i, entry in entries { entry.mark == :single or result[i].mark == entry.mark }

  plain_partners = pairing.partners(entries)
  candidates = List.filled_by(entries.size, i => {
    Entry { ..entries[i], mark: spare_mark(entries[i], plain_partners[i] is not none) }
  })

  partners = pairing.partners(candidates)
  List.filled_by(entries.size, i => if partners[i] is none { entries[i] } else { candidates[i] })
}

// The mark by which an entry may still be paired. One outside a remark needs a number, so that a
// stray "end" can't close it.
fn spare_mark(entry: Entry, has_partner: Bool) -> Mark {
  match entry.mark {
    :single => entry.buried_mark
    :start(number) | :finish(number, _) if number != 0 and not has_partner => entry.mark
    else => :single
  }
}

// A mark is left over if it's in the remark, and would have made its line longer had it been the
// line's own.
pub fn has_leftover_start(entry: Entry) -> Bool {
  entry.mark is not :start(_) and marks_in(entry.remark.own_words()).any(mark => mark is :start(_))
}

pub fn has_leftover_finish(entry: Entry) -> Bool {
  entry.mark == :single and marks_in(entry.remark.own_words()).any(mark => mark is :finish(_, _))
}
