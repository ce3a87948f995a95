// What the engineer should look into. Wherever the page has had to assume something, it says so
// here. The other files in this folder each have the queries on one subject.
import ../aligned_run { AlignedRun }
import ../alignment { Alignment }
import ../observation { Source }
import ../project { Tunnel }
import ../tie_text { cause_text, tie_name }
import ../ties { Fault }
import ./lost_views
import ./placing
import ./remarks

// Where a query can be settled.
pub type Remedy = codes | run(id: Text)

pub data Query { text: Text, remedy: Remedy }

pub fn list_queries(alignment: Alignment) -> List<Query> {
  var all = List<Query>()
  if alignment.fault is some(fault) { all.push(set_aside_ties(alignment.tunnel, fault)) }
  for aligned_run in alignment.runs {
    if unmapped_codes(aligned_run) is some(text) {
      all.push(Query { text: "{aligned_run.title()}: {text}", remedy: :codes })
    }

    for text in settled_in_run(alignment.tunnel, aligned_run) {
      all.push(Query { text: "{aligned_run.title()}: {text}", remedy: :run(aligned_run.run.id) })
    }
  }

  all
}

fn set_aside_ties(tunnel: Tunnel, fault: Fault) -> Query {
  text =
    "The tie between {tie_name(tunnel, fault.tie)} can't hold: {cause_text(tunnel, fault.cause)}. "
      + "Until that's settled, all this tunnel's ties are set aside, and its runs are placed by their pins alone."
  match fault.cause {
    :crosses(id) | :overstretches(id, _, _) => Query { text, remedy: :run(id) }
    else => Query { text, remedy: :run(fault.tie.one.run_id) }
  }
}

fn unmapped_codes(aligned_run: AlignedRun) -> Text? {
  unmapped = aligned_run.observations.filter(seen => seen.kind == :unmapped)
  codes = Set.of(unmapped.map(seen => seen.source.first_entry().code)).keys()
  if codes.is_empty() { return none }
  "no meaning is known for {codes.sorted().join(", ")}, so the pipe nearby is unconfirmed."
}

// The queries that are settled by editing or pinning a run, in the order that they're listed.
fn settled_in_run(tunnel: Tunnel, aligned_run: AlignedRun) -> List<Text> {
  along_tunnel = aligned_run.observations.filter_map(
    seen => lost_views.assumed_end(aligned_run, seen) else missing_partner(seen.source)
  )
  placing.queries(tunnel, aligned_run)
    + remarks.queries(aligned_run)
    + lost_views.leftover_marks(aligned_run)
    + along_tunnel
}

fn missing_partner(source: Source) -> Text? {
  match source {
    :unfinished(start) =>
      "{start.code} on line {start.line} has no finish, so it's taken to the end of the run."
    :unstarted(finish) => "{finish.code} on line {finish.line} has no start, so it's taken from the beginning of the run."
    :single(_) | :joined(_, _) => none
  }
}
