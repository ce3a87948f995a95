import extra/data_table { DataTable, column }
import ../rules/distance { metres }
import ../rules/schedule { Category, Row }
import ./clock_face { ClockFace }

pub view ScheduleTable(rows: List<Row>) {
  var query = data_table.Query { page_size: 50 }
  live categories =
    Category.all.map(it => data_table.FilterOption { value: it.name, label: it.label })
  live columns = [
    column("finding", "Finding", also_shows: ["reference"]),
    column("from", "From (m)", searchable: false),
    column("to", "To (m)", searchable: false),
    column("length", "Length (m)", searchable: false),
    column("clock", "Clock", has_data: false),
    column("category", "Category", options: @categories, hidden: true),
    column("source", "As logged"),
    column("notes", "Notes", cell_class: "wrap"),
  ]
  live table =
    data_table.table(rows, row => "{row.position}", @columns, @query, on.query: @query = value)

  <DataTable table={@table} label="Schedule" class="schedule">
    view cell(row, field) {
      match field {
        "finding" => <FindingName row={row}/>
        "from" => "{metres(row.from)}"
        "to" => if row.length > 0 { {metres(row.to)} }
        "length" => if row.length > 0 { {metres(row.length)} }
        "clock" => <ClockFace clocks={row.clocks} color={row.category.color}/>
        else => "{@table.cell_text(row, field)}"
      }
    }
  </DataTable>
}

view FindingName(row: Row) {
  <span class="with-icon">
    <span class="swatch" style.background-color={row.category.color}></span>
    if row.number is not none { <b>"{row.reference} "</b> }
    {row.finding}
  </span>
}
