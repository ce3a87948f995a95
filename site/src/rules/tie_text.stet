// How ties are put into words.
import ./alignment { Alignment }
import ./distance { Distance, metres }
import ./project { Reading, Tie, Tunnel }
import ./ties { Cause }

pub fn reading_name(tunnel: Tunnel, reading: Reading) -> Text {
  "Run {tunnel.number_of(reading.run_id)} at {metres(reading.cable)} m"
}

// The earlier run comes first, whichever table the tie was made from.
pub fn tie_name(tunnel: Tunnel, tie: Tie) -> Text {
  readings = [tie.one, tie.other].sorted_by(it => tunnel.number_of(it.run_id))
  readings.map(it => reading_name(tunnel, it)).join(" and ")
}

// These go along the tunnel. `spot_text` writes where a tie has landed, in metres.
pub fn describe_ties(alignment: Alignment, spot_text: fn(Distance) -> Text) -> List<Text> {
  ties =
    alignment.tunnel.ties.sorted_by(it => min(alignment.locate(it.one), alignment.locate(it.other)))
  ties.map(tie => describe_with(alignment, tie, spot_text))
}

pub fn describe_tie(alignment: Alignment, tie: Tie) -> Text {
  describe_with(alignment, tie, metres)
}

fn describe_with(alignment: Alignment, tie: Tie, spot_text: fn(Distance) -> Text) -> Text {
  both = "{tie_name(alignment.tunnel, tie)} of cable are tied."
  if alignment.fault is not none {
    return "{both} The tie is set aside, and places neither run."
  }

  "{both} The spot is {spot_text(alignment.locate(tie.one))} m from {alignment.tunnel.first_shaft}, "
    + "a distance that was worked out and not measured."
}

pub fn cause_text(tunnel: Tunnel, cause: Cause) -> Text {
  match cause {
    :crosses(id) => "Run {tunnel.number_of(id)}'s pins and ties would be out of order"
    :overstretches(id, leg, limit) =>
      "Run {tunnel.number_of(id)}'s pins and ties would stretch {leg.cable.text()} of cable by "
        + "{leg.stretch_text()}, and its slip limit is {limit}%"
    :disagrees => "its readings are fixed points that disagree"
    :reaches_shaft(end) => "it would land at or beyond {tunnel.shaft(end).name}"
    :spans_blockage => "neither log goes on for a metre past it, so the cameras may have seen the "
      + "two faces of a blockage, and not the pipe between"
  }
}
