// One thing that a crew saw, with its start and its finish joined if it was long.
import ./clock { ClockPosition }
import ./codes { Kind }
import ./distance { Distance, Span }
import ./entry { Entry }
import ./pairing

// The lines that an observation came from. They stay as the crew wrote them.
pub type Source =
  | single(Entry)
  | joined(start: Entry, finish: Entry)
  | unfinished(start: Entry)
  | unstarted(finish: Entry)

// A long defect may wander round the wall, so `clocks` has the position at each end that gave one,
// in their order along `span`.
pub data Observation { kind: Kind, span: Span, clocks: List<ClockPosition>, source: Source }

pub fn Source.entries(self) -> List<Entry> {
  claim result.size > 0

  match self {
    :single(entry) | :unfinished(entry) | :unstarted(entry) => [entry]
    :joined(start, finish) => [start, finish]
  }
}

pub fn Source.first_entry(self) -> Entry { @entries()[0] }

// Turns a log's entries into observations, whose spans are still cable readings. One that lacks an
// end is taken to run to that end of the log, since nobody said that it stopped sooner.
pub fn join(logged: [Entry], kind_of: fn(Str) -> Kind) -> List<Observation> {
  entries = logged.map(entry => {
    if kind_of(entry.code).can_be_long { entry } else { Entry { ..entry, mark: :single } }
  })

  var observations = List<Observation>()
  for i, partner in pairing.partners(entries) {
    entry = entries[i]
    (source, other_end) = match (entry.mark, partner) {
      (:single, _) => (Source.single(entry), i)
      (:start(_), some(finish)) => (Source.joined(entry, entries[finish]), finish)
      (:start(_), none) => (Source.unfinished(entry), entries.size - 1)
      (:finish(_), none) => (Source.unstarted(entry), 0)
      (:finish(_), some(_)) => continue
    }

    observations.push(Observation {
      kind: kind_of(entry.code),
      span: Span.between(entry.cable, entries[other_end].cable),
      clocks: source.entries().filter_map(end => end.clock),
      source,
    })
  }

  observations
}

// The same length of tunnel, measured from its other end.
pub fn reverse_span(span: Span, length: Distance) -> Span {
  require span.to <= length

  Span { from: length - span.to, to: length - span.from }
}

pub fn Observation.reversed(self, length: Distance) -> Observation {
  require @span.to <= length
  claim result.span.from + @span.to == length and result.span.to + @span.from == length
  claim result.kind == @kind and result.source == @source and result.clocks.size == @clocks.size
  claim every i, position in @clocks { result.clocks[@clocks.size - 1 - i] == position.mirrored() }

  clocks = @clocks.reversed().map(position => position.mirrored())
  Observation { ..self, span: reverse_span(@span, length), clocks }
}

// The run as a crew would have met it from the other shaft.
pub fn reverse_run(run: [Observation], length: Distance) -> List<Observation> {
  proved require every observation in run { observation.span.to <= length }
  claim result.size == run.size
  claim every i in 0..run.size { result[i] == run[run.size - 1 - i].reversed(length) }

  run.reversed().map(observation => observation.reversed(length))
}

pub proof fn reversing_twice_restores(run: [Observation], length: Distance) {
  require every observation in run { observation.span.to <= length }
  claim reverse_run(reverse_run(run, length), length) == run
}
