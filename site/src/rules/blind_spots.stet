// What single lines of a log imply about the cable round them. The spans here are cable readings.
import ./buried_marks { has_leftover_finish, has_leftover_start }
import ./codes { Kind }
import ./distance { Distance, Span }
import ./entry { Entry }
import ./log { CableLog }

// Where the camera wasn't looking. A lost view that has a start and a finish isn't among these,
// since it's an observation with its own length.
pub fn unseen(cable_log: CableLog, kinds: [Kind]) -> List<Span> {
  spec entries = cable_log.entries
  require kinds.size == cable_log.entries.size
  claim every i, entry in entries {
    every j, other in entries {
      if is_unwatched(entries, kinds, i, j) and entry.cable != other.cable {
        any span in result { span.reaches(entry.cable) and span.reaches(other.cable) }
      }
    }
  }

  claim every span in result {
    any i, entry in entries {
      any j, other in entries {
        is_unwatched(entries, kinds, i, j)
          and entry.cable != other.cable
          and span == Span.between(entry.cable, other.cable)
      }
    }
  }

  var spans = List<Span>()
  for i, entry in cable_log.entries {
    since = cable_log.entries[unwatched_since(cable_log, kinds, i)].cable
    until = cable_log.entries[unwatched_until(cable_log, kinds, i)].cable
    if since != entry.cable { spans.push(Span.between(entry.cable, since)) }
    if until != entry.cable { spans.push(Span.between(entry.cable, until)) }
  }

  spans
}

// The entry at which the gap before entry `i` begins, or `i` if it implies none.
fn unwatched_since(cable_log: CableLog, kinds: [Kind], i: Size) -> Size {
  spec entries = cable_log.entries
  require kinds.size == cable_log.entries.size and i < kinds.size
  claim result <= i and (result == i or is_unwatched(entries, kinds, i, result))
  claim every j in 0..i {
    if is_unwatched(entries, kinds, i, j) {
      Span.between(entries[i].cable, entries[result].cable).reaches(entries[j].cable)
    }
  }

  match kinds[i] {
    :view_lost if has_leftover_finish(cable_log.entries[i]) => 0
    :survey_start => if kinds[..i].has(:survey_start) { i - 1 } else { 0 }
    else => i
  }
}

// The entry at which the gap after entry `i` ends, or `i` if it implies none.
fn unwatched_until(cable_log: CableLog, kinds: [Kind], i: Size) -> Size {
  spec entries = cable_log.entries
  require kinds.size == cable_log.entries.size and i < kinds.size
  claim result < entries.size and (result == i or is_unwatched(entries, kinds, i, result))
  claim every j in i..entries.size {
    if is_unwatched(entries, kinds, i, j) {
      Span.between(entries[i].cable, entries[result].cable).reaches(entries[j].cable)
    }
  }

  entry = cable_log.entries[i]
  match kinds[i] {
    :view_lost if entry.mark is :single | :finish(_, :guess) or has_leftover_start(entry) =>
      view_lost_until(cable_log.entries, kinds, entry)
    :survey_end | :abandoned => restart_after(kinds, i)
    else => i
  }
}

// The entry to which a lost view with no sure finish lasts. A crew can write a note without seeing
// anything, and an unmapped code may be a note, so neither shows that the view is back.
pub fn view_lost_until(entries: [Entry], kinds: [Kind], lost: Entry) -> Size {
  require kinds.size == entries.size and entries.size > 0

  if has_leftover_start(lost) { return entries.size - 1 }
  for i, entry in entries {
    if entry.cable > lost.cable and kinds[i] is not :note | :unmapped { return i }
  }

  entries.size - 1
}

// Entry `i` says that the camera wasn't looking between it and entry `j`.
pub spec fn is_unwatched(entries: [Entry], kinds: [Kind], i: Int, j: Int) -> Bool {
  if j < i {
    is_yet_to_start(kinds, j, i) or (kinds[i] == :view_lost and has_leftover_finish(entries[i]))
  } else {
    is_still_stopped(kinds, i, j)
      or is_still_lost(entries, kinds, i, j)
      or (kinds[i] == :view_lost and has_leftover_start(entries[i]))
  }
}

// Nothing is seen before the first start. A later one shows that the survey had stopped, so the
// pipe since the entry before it wasn't seen, whether or not the crew logged the stop.
spec fn is_yet_to_start(kinds: [Kind], earlier: Int, start: Int) -> Bool {
  kinds[start] == :survey_start
    and (earlier == start - 1 or every i in 0..start { kinds[i] != :survey_start })
}

// The survey ended or was abandoned at `stop`, and didn't start again before `later`.
spec fn is_still_stopped(kinds: [Kind], stop: Int, later: Int) -> Bool {
  kinds[stop] is :survey_end | :abandoned and every i in stop..later { kinds[i] != :survey_start }
}

// The entry at `lost` is a lost view with no mark, or with a finish that's only a guess. The
// readings between it and the entry at `later` have only notes and unmapped codes.
spec fn is_still_lost(entries: [Entry], kinds: [Kind], lost: Int, later: Int) -> Bool {
  kinds[lost] == :view_lost
    and entries[lost].mark is :single | :finish(_, :guess)
    and every i, entry in entries {
      if entries[lost].cable < entry.cable < entries[later].cable { kinds[i] is :note | :unmapped }
    }
}

// An unmapped code might mean that the survey started or stopped, so both its sides are in doubt.
pub fn doubts(cable_log: CableLog, kinds: [Kind]) -> List<Span> {
  require kinds.size == cable_log.entries.size
  claim every i, entry in cable_log.entries {
    every other in cable_log.entries {
      if kinds[i] == :unmapped and are_neighbours(cable_log.entries, entry.cable, other.cable) {
        any span in result { span.reaches(entry.cable) and span.reaches(other.cable) }
      }
    }
  }

  entries = cable_log.entries
  var spans = List<Span>()
  for i, entry in entries {
    if kinds[i] != :unmapped { continue }
    (before, after) = (reading_before(entries, entry.cable), reading_after(entries, entry.cable))
    spans.push(Span.between(before, after))
  }

  spans
}

// The log has no reading between these two.
pub spec fn are_neighbours(entries: [Entry], one: Distance, other: Distance) -> Bool {
  every entry in entries { not (min(one, other) < entry.cable < max(one, other)) }
}

fn restart_after(kinds: [Kind], stop: Size) -> Int {
  stop + (kinds[stop..].find(:survey_start) else return kinds.size - 1)
}

fn reading_after(entries: [Entry], cable: Distance) -> Distance {
  entries.first_where(entry => entry.cable > cable)?.cable else cable
}

fn reading_before(entries: [Entry], cable: Distance) -> Distance {
  entries.last_where(entry => entry.cable < cable)?.cable else cable
}
