// A run's lines, as they were logged and as they've been placed.
import icons { Icon }
import extra/data_table { column }
import ../rules/aligned_run { AlignedRun }
import ../rules/alignment { Alignment }
import ../rules/distance { Distance, metres }
import ../rules/project { Reading, Tunnel }
import ../rules/tie_text { reading_name }
import ../workspace
import ./clock_face { PlacedClock }
import ./entry_rows { EntryRow, entry_rows }
import ./pin_dialog { PinDialog }
import ./tie_dialog { TieDialog }

pub view RunTable(alignment: Alignment, aligned_run: AlignedRun) {
  var cable_to_pin: Distance? = none
  var row_to_tie: EntryRow? = none
  var query = data_table.Query { page_size: 50 }
  live rows = entry_rows(aligned_run.log.entries, aligned_run.run.crew, workspace.project.codes)
  live columns = [
    column("meaning", "Meaning"),
    column("line", "Line"),
    column("code", "Code"),
    column("cable", "Cable (m)"),
    column("at", "Tunnel (m)", numeric: true, has_data: false),
    column("clock", "Clock", has_data: false),
    column("remark", "Remark", cell_class: "wrap"),
    column("pin", "Pinned to", has_data: false),
    column("tie", "Tied to", has_data: false),
  ]
  live table =
    data_table.table(@rows, row => "{row.line}", @columns, @query, on.query: @query = value)

  <data_table.Table table={@table} label="Lines of the log" class="lines">
    view cell(row, field) {
      match field {
        "cable" => "{metres(row.cable)}"
        "at" => <b>{metres(aligned_run.placement.locate(row.cable))}</b>
        "clock" => <PlacedClock row={row} is_reversed={aligned_run.placement.is_reversed}/>
        "pin" => <PinButton
          tunnel={alignment.tunnel}
          aligned_run={aligned_run}
          row={row}
          on.pin={@cable_to_pin = row.cable}
        />
        "tie" => <TieButton
          alignment={alignment}
          reading={Reading { run_id: aligned_run.run.id, cable: row.cable }}
          line={row.line}
          on.tie={@row_to_tie = row}
        />
        else => "{@table.cell_text(row, field)}"
      }
    }
  </data_table.Table>
  <data_table.Footer table={@table}/>
  if @cable_to_pin is some(cable) {
    <PinDialog
      tunnel={alignment.tunnel}
      aligned_run={aligned_run}
      cable={cable}
      on.close={@cable_to_pin = none}
    />
  }
  if @row_to_tie is some(row) {
    <TieDialog
      alignment={alignment}
      from={Reading { run_id: aligned_run.run.id, cable: row.cable }}
      line={row}
      on.close={@row_to_tie = none}
    />
  }
}

// It's one button in both states, so that it keeps the focus as it changes.
view PinButton(tunnel: Tunnel, aligned_run: AlignedRun, row: EntryRow, on.pin) {
  live place = tunnel.pinned_place(aligned_run.run, row.cable)

  fn unpin() {
    workspace.change_tunnel(tunnel.id, it => it.unpin(aligned_run.run, aligned_run.log, row.cable))
  }

  <button
    class="small"
    class.ghost={@place is none}
    aria-label={@place.map(it => "Unpin line {row.line} from {it.name}") else "Pin line {row.line}"}
    on.click={if @place is none { on.pin() } else { unpin() }}
  >
    if @place is some(place) {
      {place.name} <Icon name={icons.x}/>
    } else {
      <Icon name={icons.pin}/> "Pin"
    }
  </button>
}

view TieButton(alignment: Alignment, reading: Reading, line: Size, on.tie) {
  live partner = alignment.tunnel.tie_at(reading).map(tie => {
    reading_name(alignment.tunnel, if tie.one == reading { tie.other } else { tie.one })
  })

  fn untie() {
    workspace.change_tunnel(alignment.tunnel.id, it => it.untie(reading))
  }

  <button
    class="small"
    class.ghost={@partner is none}
    aria-label={@partner.map(name => "Untie line {line} from {name}") else "Tie line {line}"}
    on.click={if @partner is none { on.tie() } else { untie() }}
  >
    if @partner is some(name) {
      {name} <Icon name={icons.x}/>
    } else {
      <Icon name={icons.link}/> "Tie"
    }
  </button>
  if @partner is not none and alignment.fault is not none {
    <div><span class="badge warning">"Set aside"</span></div>
  }
}
