// One thing that a crew saw, with its start and its finish joined if it was long.
import ./clock { ClockPosition }
import ./codes { Kind }
import ./distance { Distance, Span }
import ./entry { Entry }
import ./log { CableLog }
import ./mark { Mark }
import ./pairing

// The lines that an observation came from. They stay as the crew wrote them.
pub type Source =
  | single(Entry)
  | joined(start: Entry, finish: Entry)
  | unfinished(start: Entry)
  | unstarted(finish: Entry)

// A long defect may wander round the wall, so `clocks` has the position at each end that gave one,
// in their order along `span`. That begins equal to `cable`, and moves when the run is placed.
pub data Observation {
  kind: Kind,
  cable: Span,
  span: Span,
  clocks: List<ClockPosition>,
  source: Source,
}

pub fn Source.entries(self) -> List<Entry> {
  claim result.size > 0

  match self {
    :single(entry) | :unfinished(entry) | :unstarted(entry) => [entry]
    :joined(start, finish) => [start, finish]
  }
}

pub fn Source.first_entry(self) -> Entry { @entries()[0] }

pub spec fn Source.line(self) -> Int {
  match self {
    :single(entry) | :joined(entry, _) | :unfinished(entry) | :unstarted(entry) => entry.line
  }
}

// Turns a log's entries into observations, whose spans are still cable readings.
pub fn join(cable_log: CableLog, kinds: [Kind], partners: [Size?]) -> List<Observation> {
  spec entries = cable_log.entries
  proved require kinds.size == entries.size and pairing.are_paired(entries, partners)
  claim are_read_from(result, entries, kinds, partners)
  claim are_in_line_order(result)
  claim every seen in result { seen.span == seen.cable }

  var observations = List<Observation>()
  for i in 0..kinds.size {
    invariant every seen in observations { i > 0 and seen.source.line() <= entries[i - 1].line }

    observations.push(observation_at(cable_log.entries, kinds[i], i, partners[i]) else continue)
  }

  observations
}

fn observation_at(entries: [Entry], kind: Kind, i: Size, partner: Size?) -> Observation? {
  proved require i < entries.size and (partner else i) < entries.size
  claim (result is none) == closes_a_start(entries[i], kind, partner)
  claim if result is some(seen) {
    seen.is_read_from(entries, kind, i, partner) and seen.span == seen.cable
  }

  claim if result is some(seen) { seen.source.line() == entries[i].line }

  entry = entries[i]
  (source, other_end) = match (if kind.can_be_long { entry.mark } else { Mark.single }, partner) {
    (:single, _) => (Source.single(entry), i)
    (:start(_), some(finish)) => (Source.joined(entry, entries[finish]), finish)
    (:start(_), none) => (Source.unfinished(entry), entries.size - 1)
    (:finish(_, _), none) => (Source.unstarted(entry), 0)
    (:finish(_, _), some(_)) => return none
  }

  cable = Span.between(entry.cable, entries[other_end].cable)
  clocks = source.entries().filter_map(end => end.clock)
  Observation { kind, cable, span: cable, clocks, source }
}

// No entry is dropped, and no observation is made up. A finish shares its start's observation.
pub spec fn are_read_from(
  observations: [Observation],
  entries: [Entry],
  kinds: [Kind],
  partners: [Size?],
) -> Bool {
  opaque
  (every i, entry in entries {
    closes_a_start(entry, kinds[i], partners[i])
      or any seen in observations { seen.is_read_from(entries, kinds[i], i, partners[i]) }
  })
    and every seen in observations {
      any i in 0..entries.size {
        seen.is_read_from(entries, kinds[i], i, partners[i])
          and not closes_a_start(entries[i], kinds[i], partners[i])
      }
    }
}

// No line is used twice, so a start and its finish make one observation.
pub spec fn are_in_line_order(observations: [Observation]) -> Bool {
  every later, seen in observations {
    every earlier in 0..later { observations[earlier].source.line() < seen.source.line() }
  }
}

pub spec fn closes_a_start(entry: Entry, kind: Kind, partner: Size?) -> Bool {
  kind.can_be_long and entry.mark is :finish(_, _) and partner is not none
}

// The observation has the meaning, the readings and the clock positions of entry `i` and its
// partner. One that lacks an end runs to that end of the log, since nobody said that it stopped.
pub spec fn Observation.is_read_from(
  self,
  entries: [Entry],
  kind: Kind,
  i: Int,
  partner: Size?,
) -> Bool {
  entry = entries[i]
  if @kind != kind { return false }
  if not kind.can_be_long or entry.mark == :single {
    @source == :single(entry) and @is_between(entry, entry) and @has_clocks(entry.clock, none)
  } else if partner is some(j) {
    @source == :joined(entry, entries[j])
      and @is_between(entry, entries[j])
      and @has_clocks(entry.clock, entries[j].clock)
  } else if entry.mark is :start(_) {
    @source == :unfinished(entry)
      and @is_between(entry, entries[entries.size - 1])
      and @has_clocks(entry.clock, none)
  } else {
    @source == :unstarted(entry)
      and @is_between(entries[0], entry)
      and @has_clocks(none, entry.clock)
  }
}

spec fn Observation.is_between(self, one: Entry, other: Entry) -> Bool {
  @cable.from == min(one.cable, other.cable) and @cable.to == max(one.cable, other.cable)
}

spec fn Observation.has_clocks(self, start: ClockPosition?, finish: ClockPosition?) -> Bool {
  match (start, finish) {
    (some(first), some(second)) => @clocks == [first, second]
    (some(only), none) | (none, some(only)) => @clocks == [only]
    (none, none) => @clocks.is_empty()
  }
}

// The same length of tunnel, measured from its other end.
pub fn reverse_span(span: Span, length: Distance) -> Span {
  require span.to <= length

  Span { from: length - span.to, to: length - span.from }
}

pub fn Observation.reversed(self, length: Distance) -> Observation {
  require @span.to <= length
  claim result.span.from + @span.to == length and result.span.to + @span.from == length
  claim result.kind == @kind and result.cable == @cable and result.source == @source
  claim result.clocks.size == @clocks.size
  claim every i, position in @clocks { result.clocks[@clocks.size - 1 - i] == position.mirrored() }

  clocks = @clocks.reversed().map(position => position.mirrored())
  Observation { ..self, span: reverse_span(@span, length), clocks }
}

// The run as a crew would have met it from the other shaft.
pub fn reverse_run(run: [Observation], length: Distance) -> List<Observation> {
  proved require every observation in run { observation.span.to <= length }
  claim result.size == run.size
  claim every i in 0..run.size { result[i] == run[run.size - 1 - i].reversed(length) }

  run.reversed().map(observation => observation.reversed(length))
}

pub proof fn reversing_twice_restores(run: [Observation], length: Distance) {
  require every observation in run { observation.span.to <= length }
  claim reverse_run(reverse_run(run, length), length) == run
}
