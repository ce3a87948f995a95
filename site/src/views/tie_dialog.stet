import fields
import extra/data_table { column }
import widgets/dialog
import widgets/toasts
import ../rules/alignment { Alignment }
import ../rules/distance { Distance, metres, signed_metres }
import ../rules/project { Reading, Tie }
import ../rules/tie_offers { Offer, list_offers, outcome_of }
import ../rules/tie_text { reading_name }
import ../workspace
import ./clock_face { PlacedClock }
import ./entry_rows { EntryRow, entry_row }

data OfferRow { name: Text, reading: Reading, at: Distance, logged: EntryRow }
pub OfferRow is fields.Fields

// Asks which line of another run is the same spot as `line`, which is at `from`.
pub view TieDialog(alignment: Alignment, from: Reading, line: EntryRow, on.close) {
  var query = data_table.Query { page_size: 10 }
  live rows = list_offers(alignment, from, line.kind).map(offer_row)
  live columns = [
    column("name", "Line", sortable: false),
    column("logged.meaning", "Meaning", sortable: false),
    column("at", "Tunnel (m)", sortable: false),
    column("clock", "Clock", has_data: false),
    column("logged.remark", "Remark", sortable: false, cell_class: "wrap"),
    column("outcome", "If tied", cell_class: "wrap", has_data: false),
  ]
  live table = data_table.table(@rows, row => row.name, @columns, @query, on.query: @query = value)

  fn tie_to(reading: Reading) {
    // The tie was judged on the tunnel as it's shown, which another tab may just have changed.
    var is_stale = true
    workspace.change_tunnel(alignment.tunnel.id, it => {
      is_stale = it != alignment.tunnel
      if not is_stale { it.ties.push(Tie { one: from, other: reading }) }
    })

    if is_stale { toasts.show("The tunnel has just changed, so choose again.") } else { on.close() }
  }

  <dialog.Dialog class="roomy" aria-label="Tie" on.close={on.close()}>
    <div class="stack">
      <div class="toolbar">
        <hgroup>
          <h2>"Tie {reading_name(alignment.tunnel, from)} of cable"</h2>
          <p>
            "{line.meaning}, now placed {metres(alignment.locate(from))} m from {alignment.tunnel.first_shaft}. "
            "Which line of another run is the same spot?"
          </p>
        </hgroup>
        <button on.click={on.close()}>"Cancel"</button>
      </div>
      <data_table.Table
        table={@table}
        label="Lines to tie to"
        class="offers"
        empty="This tunnel has no other run to tie to."
      >
        view cell(row, field) {
          match field {
            "at" => "{metres(row.at)}"
            "clock" => <PlacedClock
              row={row.logged}
              is_reversed={alignment.run_of(row.reading).placement.is_reversed}
            />
            "outcome" => <Prospect
              alignment={alignment}
              from={from}
              row={row}
              on.tie={tie_to(row.reading)}
            />
            else => "{@table.cell_text(row, field)}"
          }
        }
      </data_table.Table>
      <data_table.Footer table={@table} label="Pages of lines to tie to"/>
    </div>
  </dialog.Dialog>
}

view Prospect(alignment: Alignment, from: Reading, row: OfferRow, on.tie) {
  live outcome = outcome_of(alignment, Tie { one: from, other: row.reading })

  <span class="with-icon">
    <button
      class="small"
      aria-label="Tie to {row.name}"
      disabled={@outcome is :refused(_)}
      on.click={on.tie()}
    >
      "Tie"
    </button>
    match @outcome {
      :moves(one, other) => <small>
        "Run {alignment.run_of(from).number}'s line moves {signed_metres(one)} m, "
        "and Run {alignment.run_of(row.reading).number}'s {signed_metres(other)} m."
      </small>
      :refused(reason) => <small class="muted">"Refused: {reason}."</small>
    }
  </span>
}

fn offer_row(offer: Offer) -> OfferRow {
  OfferRow {
    name: "Run {offer.run_number}, line {offer.entry.line}",
    reading: offer.reading,
    at: offer.at,
    logged: entry_row(offer.entry, offer.kind),
  }
}
