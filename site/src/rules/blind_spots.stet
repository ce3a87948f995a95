// What single lines of a log imply about the cable round them. The spans here are cable readings.
import ./codes { Kind }
import ./distance { Distance, Span }
import ./entry { Entry }

// Where the camera wasn't looking. A lost view that has a start and a finish isn't among these,
// since it's an observation with its own length.
pub fn unseen(entries: [Entry], kinds: [Kind]) -> List<Span> {
  require kinds.size == entries.size
  proved require every i in 1..entries.size { entries[i - 1].cable <= entries[i].cable }
  claim every lost in 0..entries.size {
    every later in lost..entries.size {
      (from, to) = (entries[lost].cable, entries[later].cable)
      if is_still_lost(entries, kinds, lost, later) and from != to {
        any span in result { span.from <= from < to <= span.to }
      }
    }
  }

  var spans = List<Span>()
  for i, entry in entries {
    other_end = match kinds[i] {
      :view_lost if entry.mark == :single => view_lost_until(entries, kinds, entry.cable).cable
      :survey_end | :abandoned => entries[restart_after(kinds, i)].cable
      :survey_start => entries[if kinds[..i].has(:survey_start) { i - 1 } else { 0 }].cable
      else => continue
    }

    if other_end != entry.cable { spans.push(Span.between(entry.cable, other_end)) }
  }

  spans
}

// The entry to which a lost view with no mark lasts. A crew can write a note without seeing
// anything, and an unmapped code may be a note, so neither shows that the view is back.
pub fn view_lost_until(entries: [Entry], kinds: [Kind], lost_at: Distance) -> read Entry {
  require kinds.size == entries.size and entries.size > 0

  for i, entry in entries {
    if entry.cable > lost_at and kinds[i] is not :note | :unmapped { return entry }
  }

  entries[entries.size - 1]
}

// The entry at `lost` is a lost view with no mark, and the readings between it and the entry at
// `later` have only notes and unmapped codes.
pub spec fn is_still_lost(entries: [Entry], kinds: [Kind], lost: Int, later: Int) -> Bool {
  kinds[lost] == :view_lost and entries[lost].mark == :single and every i, entry in entries {
    if entries[lost].cable < entry.cable < entries[later].cable { kinds[i] is :note | :unmapped }
  }
}

// An unmapped code might mean that the survey started or stopped, so both its sides are in doubt.
pub fn doubts(entries: [Entry], kind_of: fn(Str) -> Kind) -> List<Span> {
  entries.filter(entry => kind_of(entry.code) == :unmapped).map(entry => {
    Span.between(reading_before(entries, entry.cable), reading_after(entries, entry.cable))
  })
}

fn restart_after(kinds: [Kind], stop: Size) -> Int {
  stop + (kinds[stop..].find(:survey_start) else return kinds.size - 1)
}

fn reading_after(entries: [Entry], cable: Distance) -> Distance {
  entries.first_where(entry => entry.cable > cable)?.cable else cable
}

fn reading_before(entries: [Entry], cable: Distance) -> Distance {
  entries.last_where(entry => entry.cable < cable)?.cable else cable
}
