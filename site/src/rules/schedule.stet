// A tunnel's schedule, which has a row for each finding and for each length between them. The page
// and every export are drawn from these rows.
import fields
import ./alignment { Alignment }
import ./clock { ClockPosition }
import ./codes { Kind }
import ./coverage { Condition, Length }
import ./distance { Distance, Span, metres }
import ./findings { Finding, Rank }
import ./observation { Observation, Source }

// What a row is filtered and coloured by.
pub table Category | label: Str          | color: Literal {
  structural       | "Structural"        | "#c8372d"
  water            | "Leak"              | "#1f6fd0"
  service          | "Blockage or other" | "#9a6410"
  feature          | "Feature or note"   | "#66757f"
  sound            | "Sound"             | Condition.sound.color
  unconfirmed      | "Unconfirmed"       | Condition.unconfirmed.color
  unsurveyed       | "Not surveyed"      | Condition.unsurveyed.color
}

// Only a finding's row has a run and a rank.
pub data Row {
  position: Size = 0,
  from: Distance,
  to: Distance,
  length: Distance,
  category: Category,
  finding: Text,
  number: Int? = none,
  reference: Text = "",
  clocks: List<ClockPosition> = [],
  source: Text = "",
  notes: Text = "",
  run_number: Size? = none,
  rank: Rank = (0, 0),
}

pub Row is fields.Fields

pub fn rows(alignment: Alignment) -> List<Row> {
  claim every row in result { is_from_length(row, alignment.lengths) }
  claim are_rows_of(result, alignment)
  claim are_in_order(result)
  claim result.size == count_rows(alignment)

  var all = unordered_rows(alignment).sorted_by(row => row.from)
  for i in 0..all.size { all[i].position = i }
  all
}

// A row that's marked sound is one of the alignment's sound lengths, so their claims cover it.
spec fn is_from_length(row: Row, lengths: [Length]) -> Bool {
  row.category != :sound or any length in lengths {
    length.condition == :sound and length.span.from == row.from and length.span.to == row.to
  }
}

// Each row shows a finding or a length. All of those have one, apart from defective lengths and,
// unless they have a remark, a survey's starts and ends.
pub spec fn are_rows_of(all: [Row], alignment: Alignment) -> Bool {
  (every row in all {
    (any finding in alignment.findings { row.shows(finding) })
      or any length in alignment.lengths { row.shows_length(length) }
  })
    and (every finding in alignment.findings {
      not is_worth_a_row(finding) or any row in all { row.shows(finding) }
    })
    and every length in alignment.lengths {
      length.condition == :defective or any row in all { row.shows_length(length) }
    }
}

// With this many rows, there's no room for one to be repeated.
spec fn count_rows(alignment: Alignment) -> Int {
  alignment.findings.count(is_worth_a_row)
    + alignment.lengths.count(length => length.condition != :defective)
}

pub spec fn Row.shows(self, finding: Finding) -> Bool {
  @spans(finding.seen.span)
    and @finding == finding.seen.kind.label
    and @clocks == finding.seen.clocks
    and @run_number == some(finding.run_number)
    and @rank == finding.rank
}

pub spec fn Row.shows_length(self, length: Length) -> Bool {
  @spans(length.span)
    and @finding == length.condition.label
    and @category.label == length.condition.label
    and @run_number is none
}

spec fn Row.spans(self, span: Span) -> Bool {
  @from == span.from and @to == span.to and @length == @to - @from
}

// The rows go along the tunnel, and those of one run that begin at the same place go by rank.
pub spec fn are_in_order(all: [Row]) -> Bool {
  every later, row in all {
    every earlier in 0..later {
      all[earlier].from <= row.from and all[earlier].may_precede_by_rank(row)
    }
  }
}

// Rank only decides between rows of one run that begin at the same place.
pub spec fn Row.may_precede_by_rank(self, other: Row) -> Bool {
  @from != other.from or @run_number != other.run_number or @rank <= other.rank
}

spec fn are_ranks_in_order(all: [Row]) -> Bool {
  every later, row in all {
    every earlier in 0..later { all[earlier].may_precede_by_rank(row) }
  }
}

fn unordered_rows(alignment: Alignment) -> List<Row> {
  claim every row in result { is_from_length(row, alignment.lengths) }
  claim are_rows_of(result, alignment)
  claim are_ranks_in_order(result)
  claim result.size == count_rows(alignment)

  // A defective length needs no row, since its defects have theirs.
  lengths = alignment.lengths.filter(length => length.condition != :defective)
  finding_rows(alignment) + lengths.map(length_row)
}

fn finding_rows(alignment: Alignment) -> List<Row> {
  claim are_ranks_in_order(result)
  claim every row in result { row.run_number is not none }
  claim result.size == alignment.findings.count(is_worth_a_row)

  worth_a_row = alignment.findings.filter(is_worth_a_row)
  worth_a_row.map(finding => finding_row(finding, notes_on(finding, alignment)))
}

pub fn category_of(kind: Kind) -> Category {
  match kind.role {
    :structural => :structural
    :water => :water
    :service => :service
    :feature | :progress => :feature
    :unknown => :unconfirmed
  }
}

pub fn clocks_text(clocks: [ClockPosition]) -> Text {
  if clocks is [near, far] and near == far { return near.text() }
  clocks.map(position => position.text()).join(", then ")
}

pub fn readings_text(source: Source) -> Text {
  "{source.entries().map(entry => metres(entry.cable)).join(" to ")} m"
}

fn remarks_on(seen: Observation) -> List<Text> {
  seen.source.entries().map(entry => entry.remark_on(seen.kind)).filter(it => not it.is_empty())
}

// Hours and sides in a remark aren't mirrored, so a reversed run's says which way the camera faced.
fn notes_on(finding: Finding, alignment: Alignment) -> Text {
  var notes = remarks_on(finding.seen)
  if alignment.runs[finding.run_number - 1].placement.is_reversed and not notes.is_empty() {
    notes[0] = "As seen from {alignment.tunnel.last_shaft}: {notes[0]}"
  }

  if caveat(finding.seen.source) is some(text) { notes.push(text) }
  notes.join("; ")
}

table caveat(source: Source) -> Str? {
  :unfinished(_) => "no finish logged, so taken to the end of its run"
  :unstarted(_)  => "no start logged, so taken from the beginning of its run"
  else           => none
}

fn is_worth_a_row(finding: Finding) -> Bool {
  claim result or finding.seen.kind is :survey_start | :survey_end

  is_routine = finding.seen.kind is :survey_start | :survey_end
  not is_routine or not remarks_on(finding.seen).is_empty()
}

fn finding_row(finding: Finding, take notes: Text) -> Row {
  claim result.shows(finding) and result.category != :sound

  seen = finding.seen
  Row {
    from: seen.span.from,
    to: seen.span.to,
    length: seen.span.length(),
    category: category_of(seen.kind),
    finding: seen.kind.label,
    number: finding.number,
    reference: finding.reference(),
    clocks: seen.clocks,
    source: "Run {finding.run_number}: {seen.source.first_entry().code} at {readings_text(seen.source)}",
    notes,
    run_number: finding.run_number,
    rank: finding.rank,
  }
}

fn length_row(length: Length) -> Row {
  Row {
    from: length.span.from,
    to: length.span.to,
    length: length.span.length(),
    category: category_of_length(length.condition),
    finding: length.condition.label,
  }
}

table category_of_length(condition: Condition) -> Category {
  :sound       => :sound
  :defective   => :structural
  :unconfirmed => :unconfirmed
  :unsurveyed  => :unsurveyed
}
