// The lines that a reading could be tied to, and what would come of each.
import ./alignment { Alignment }
import ./codes { Kind }
import ./distance { Distance }
import ./entry { Entry }
import ./project { Reading, Tie }
import ./tie_text { cause_text }
import ./ties { tie_up }

// `at` is where the line is placed now.
pub data Offer { run_number: Size, reading: Reading, entry: Entry, kind: Kind, at: Distance }

// A tie would move its two lines this far toward the last shaft, unless it's refused.
pub type Outcome = moves(one: Int, other: Int) | refused(reason: Text)

// The other runs' lines. Those that mean `kind` come first, and then the nearest.
pub fn list_offers(alignment: Alignment, from: Reading, kind: Kind) -> List<Offer> {
  var offers = List<Offer>()
  for run in alignment.runs {
    if run.run.id == from.run_id { continue }
    for i, entry in run.log.entries {
      offers.push(Offer {
        run_number: run.number,
        reading: Reading { run_id: run.run.id, cable: entry.cable },
        entry,
        kind: run.kinds[i],
        at: run.placement.locate(entry.cable),
      })
    }
  }

  here = alignment.locate(from)
  offers.sorted_by(offer => (offer.kind != kind, (offer.at - here).abs()))
}

pub fn outcome_of(alignment: Alignment, tie: Tie) -> Outcome {
  tunnel = alignment.tunnel
  for reading in [tie.one, tie.other] {
    if tunnel.tie_at(reading) is not none { return :refused("a reading can have only one tie") }

    // An undo or another tab may have changed the log since its line was chosen.
    if not alignment.run_of(reading).log.has_entry_at(reading.cable) {
      return :refused("the reading is no longer in its log")
    }
  }

  trial = tie_up(tunnel.length, alignment.runs.map(run => run.untied), tunnel.ties + [tie])
  if trial.fault is some(fault) {
    is_old_fault = alignment.fault is not none and fault.tie != tie
    if is_old_fault {
      return :refused("this tunnel's ties are set aside, so settle that first")
    }

    return :refused(cause_text(tunnel, fault.cause))
  }

  at = (trial.knots.first_where(knot => knot.tie == tie) else panic("each tie has landed")).at
  :moves(at - alignment.locate(tie.one), at - alignment.locate(tie.other))
}
