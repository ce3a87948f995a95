// A run's lines, as they were logged and as they've been placed.
import icons { Icon }
import extra/data_table { column }
import ../rules/aligned_run { AlignedRun }
import ../rules/distance { Distance, metres }
import ../rules/pinning { pinned_place, save_run }
import ../rules/project { Run, Tunnel }
import ../rules/schedule { category_of, clocks_text }
import ../workspace
import ./clock_face { ClockFace }
import ./entry_rows { EntryRow, entry_rows }
import ./pin_dialog { PinDialog }

pub view RunTable(tunnel: Tunnel, aligned: AlignedRun) {
  var cable_to_pin: Distance? = none
  var query = data_table.Query { page_size: 50 }
  live rows = entry_rows(aligned.log.entries, aligned.run.crew, workspace.project.codes)
  live columns = [
    column("meaning", "Meaning"),
    column("line", "Line"),
    column("code", "Code"),
    column("cable", "Cable (m)"),
    column("at", "Tunnel (m)", numeric: true, has_data: false),
    column("clock", "Clock", has_data: false),
    column("remark", "Remark", cell_class: "wrap"),
    column("pin", "Pinned to", has_data: false),
  ]
  live table =
    data_table.table(@rows, row => "{row.line}", @columns, @query, on.query: @query = value)

  <data_table.Table table={@table} label="Lines of the log" class="lines">
    view cell(row, field) {
      match field {
        "cable" => "{metres(row.cable)}"
        "at" => <b>{metres(aligned.placement.locate(row.cable))}</b>
        "clock" => <PlacedClock row={row} is_reversed={aligned.placement.is_reversed}/>
        "pin" => <PinButton
          tunnel={tunnel}
          run={aligned.run}
          row={row}
          on.pin={@cable_to_pin = row.cable}
        />
        else => "{@table.cell_text(row, field)}"
      }
    }
  </data_table.Table>
  <data_table.Footer table={@table}/>
  if @cable_to_pin is some(cable) {
    <PinDialog tunnel={tunnel} aligned={aligned} cable={cable} on.close={@cable_to_pin = none}/>
  }
}

// It's one button in both states, so that it keeps the focus as it changes.
view PinButton(tunnel: Tunnel, run: Run, row: EntryRow, on.pin) {
  live place = pinned_place(tunnel, run, row.cable)

  fn unpin() {
    unpinned = Run { ..run, pins: run.pins.filter(pin => pin.cable != row.cable) }
    workspace.change_tunnel(tunnel.id, it => save_run(edit it, unpinned))
  }

  <button
    class="small"
    class.ghost={@place is none}
    aria-label={@place.map(it => "Unpin line {row.line} from {it.name}") else "Pin line {row.line}"}
    on.click={if @place is none { on.pin() } else { unpin() }}
  >
    if @place is some(place) {
      {place.name} <Icon name={icons.x}/>
    } else {
      <Icon name={icons.pin}/> "Pin"
    }
  </button>
}

view PlacedClock(row: EntryRow, is_reversed: Bool) {
  live placed = row.clocks.map(position => if is_reversed { position.mirrored() } else { position })

  <ClockFace clocks={@placed} color={category_of(row.kind).color}/>
  if @placed != row.clocks {
    <small class="muted">" (logged {clocks_text(row.clocks)})"</small>
  }
}
