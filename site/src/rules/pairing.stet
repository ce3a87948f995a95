// Finds which finish belongs to which start.
import ./entry { Entry }

// Whether `finish` could close `start`, if it came later in the log.
pub fn can_close(start: Entry, finish: Entry) -> Bool {
  claim result == match (start.mark, finish.mark) {
    (:start(opened), :finish(closed, _)) => opened == closed and start.code == finish.code
    else => false
  }

  start.code == finish.code
    and start.mark is :start(opened)
    and finish.mark is :finish(closed, _)
    and opened == closed
}

// Gives each entry the position of its other end, if it has one. A finish closes the latest start
// that it can, as a bracket does.
pub fn partners(entries: [Entry]) -> List<Size?> {
  claim are_paired(entries, result)

  var found = List<Size?>.filled(entries.size, none)
  for finish in 0..entries.size {
    invariant are_matched(entries, found, finish) and leaves_no_pair(entries, found, finish)
    invariant are_nested(entries, found)

    start = latest_open_start(entries, found, finish) else continue
    found[start] = finish
    found[finish] = start
  }

  found
}

fn latest_open_start(entries: [Entry], found: [Size?], finish: Size) -> Size? {
  require finish < entries.size and found.size == entries.size
  claim if result is some(start) {
    start < finish and found[start] is none and can_close(entries[start], entries[finish])
  } else {
    every start in 0..finish {
      found[start] is not none or not can_close(entries[start], entries[finish])
    }
  }

  if entries[finish].mark is not :finish(_, _) { return none }
  for start in reverse 0..finish {
    if found[start] is none and can_close(entries[start], entries[finish]) { return start }
  }

  none
}

pub spec fn are_paired(entries: [Entry], found: [Size?]) -> Bool {
  found.size == entries.size
    and are_matched(entries, found, entries.size)
    and leaves_no_pair(entries, found, entries.size)
    and are_nested(entries, found)
}

// Each pair is a start and a later finish among the first `count` entries, and no entry is in two.
pub spec fn are_matched(entries: [Entry], found: [Size?], count: Int) -> Bool {
  every i in 0..found.size {
    if found[i] is some(j) {
      i < count
        and j < count
        and j != i
        and found[j] == some(i)
        and (j < i or can_close(entries[i], entries[j]))
    }
  }
}

// No start is left open while a later finish that could close it is left over.
pub spec fn leaves_no_pair(entries: [Entry], found: [Size?], count: Int) -> Bool {
  every finish in 0..count {
    every start in 0..finish {
      if found[start] is none and found[finish] is none {
        not can_close(entries[start], entries[finish])
      }
    }
  }
}

// A finish only passes over a start that it could close if an earlier finish has closed it.
spec fn are_nested(entries: [Entry], found: [Size?]) -> Bool {
  every finish in 0..found.size {
    every inner in 0..finish {
      if found[finish] is some(start)
          and start < inner
          and can_close(entries[inner], entries[finish]) {
        found[inner] is some(closer) and closer < finish
      }
    }
  }
}
