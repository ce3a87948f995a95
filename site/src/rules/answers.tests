// Aligns runs on the fixtures' tunnel with the usual codes, and reads the answers back.
import ./alignment { Alignment, align }
import ./codes { CodeBook }
import ./coverage { Condition }
import ./fixtures { tied }
import ./project { Run, Tie, Tunnel }
import ./queries/queries { list_queries }
import ./schedule { Row, clocks_text }

// A tunnel that's made shorter has only the landmarks that are still inside it.
pub fn alignment_of(runs: [Run], ties: [Tie] = [], length: Int = 10_000) -> Alignment {
  tunnel = tied(runs, ties)
  landmarks = tunnel.landmarks.filter(landmark => landmark.at < length)
  align(Tunnel { ..tunnel, length, landmarks }, CodeBook())
}

pub fn lengths_of(runs: [Run]) -> List<(Int, Int, Condition)> {
  alignment_of(runs).lengths.map(it => (it.span.from, it.span.to, it.condition))
}

pub fn schedule_of(runs: [Run]) -> List<Row> { schedule.rows(alignment_of(runs)) }

// The number in each defect's reference, row by row.
pub fn references(runs: [Run]) -> List<Int> { schedule_of(runs).filter_map(row => row.number) }

// Each defect's row, as its ends, its clock position and its notes.
pub fn defects_in(runs: [Run]) -> List<(Int, Int, Text, Text)> {
  defects = schedule_of(runs).filter(row => row.number is not none)
  defects.map(row => (row.from, row.to, clocks_text(row.clocks), row.notes))
}

pub fn queries_for(runs: [Run]) -> List<Text> {
  list_queries(alignment_of(runs)).map(query => query.text)
}

// All of the tunnel is surveyed, and there's no query.
pub fn is_settled(runs: [Run]) -> Bool {
  queries_for(runs) == [] and lengths_of(runs).all(length => length.2 != :unsurveyed)
}
