// A run's lines, as they were logged and as they've been placed.
import extra/data_table { column }
import ../rules/aligned_run { AlignedRun }
import ../rules/distance { metres }
import ../rules/schedule { category_of, clocks_text }
import ../workspace
import ./clock_face { ClockFace }
import ./entry_rows { EntryRow, entry_rows }

pub view RunTable(aligned: AlignedRun) {
  var query = data_table.Query { page_size: 50 }
  live rows = entry_rows(aligned.log.entries, aligned.run.crew, workspace.project.codes)
  live columns = [
    column("meaning", "Meaning"),
    column("code", "Code"),
    column("cable", "Cable (m)"),
    column("at", "Tunnel (m)", numeric: true, has_data: false),
    column("clock", "Clock", has_data: false),
    column("remark", "Remark", cell_class: "wrap"),
  ]
  live table =
    data_table.table(@rows, row => "{row.line}", @columns, @query, on.query: @query = value)

  <data_table.Table table={@table} label="Lines of the log" class="lines">
    view cell(row, field) {
      match field {
        "cable" => "{metres(row.cable)}"
        "at" => <b>{metres(aligned.placement.locate(row.cable))}</b>
        "clock" => <PlacedClock row={row} is_reversed={aligned.placement.is_reversed}/>
        else => "{@table.cell_text(row, field)}"
      }
    }
  </data_table.Table>
  <data_table.Footer table={@table}/>
}

view PlacedClock(row: EntryRow, is_reversed: Bool) {
  live placed = row.clocks.map(position => if is_reversed { position.mirrored() } else { position })

  <ClockFace clocks={@placed} color={category_of(row.kind).color}/>
  if @placed != row.clocks {
    <small class="muted">" (logged {clocks_text(row.clocks)})"</small>
  }
}
