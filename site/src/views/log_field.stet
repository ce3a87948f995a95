// The field that a log is pasted into, and what the page makes of it.
import uploads
import extra/code_view
import extra/data_table { column }
import widgets/toasts
import ../rules/distance { metres }
import ../rules/log { BadLine }
import ../rules/schedule { clocks_text }
import ./entry_rows { EntryRow }

const most_mistakes_listed = 4

pub view LogField(edit text: Text, bad_lines: List<BadLine>) {
  action load(files: List<File>) {
    restart if running

    if files.size > 1 {
      toasts.show("A run has one log, so only the first file was read.")
    }

    match await Files.read_text(files.first() else return) {
      some(loaded) => @text = loaded
      none =>
        toasts.show("That file isn't UTF-8 text. Open it, and paste its rows here.", kind: :error)
    }
  }

  <uploads.DropZone class="stack log-field" on.files={load(value)}>
    <div class="toolbar">
      <h3>"Log"</h3>
      <uploads.FileButton
        class="small"
        accept=".csv,.tsv,.txt"
        multiple={false}
        on.files={load(value)}
      >
        "Load a file"
      </uploads.FileButton>
    </div>
    <code_view.CodeField
      aria-label="Log"
      placeholder="12.4  CL  10-2  S1  hairline"
      value={edit @text}
      marks={highlights_for(@text, bad_lines)}
    />
    <small class="muted">
      "Each line has metres of cable and a code, and then any clock position, S1 or F1 for the "
      "start or finish of a long defect, and remark. A spreadsheet's rows work too."
    </small>
  </uploads.DropZone>
}

fn highlights_for(text: Str, bad_lines: [BadLine]) -> List<code_view.Mark> {
  lines = log.lines_of(text)
  bad_lines.filter_map(bad => code_view.Mark {
    line: bad.line,
    start: 0,
    end: (try lines.get(bad.line - 1)).size,
  })
}

pub view Mistakes(bad_lines: List<BadLine>) {
  <ul class="mistakes danger">
    for bad in bad_lines[..min(bad_lines.size, most_mistakes_listed)] key bad.line {
      <li><b>"Line {bad.line}: "</b>{bad.mistake.advice}</li>
    }
    if bad_lines.size > most_mistakes_listed {
      <li>"And {bad_lines.size - most_mistakes_listed} more."</li>
    }
  </ul>
}

pub view Preview(rows: List<EntryRow>) {
  live columns = [
    column("cable", "Cable (m)", sortable: false, width: 88),
    column("meaning", "Meaning", sortable: false, width: 200),
    column("clock", "Clock", width: 88, has_data: false),
    column("remark", "Remark", sortable: false, width: 120),
  ]
  live table = data_table.table(rows, row => "{row.line}", @columns, is_paged: false)

  <data_table.Table
    table={@table}
    label="Preview"
    class="preview"
    empty="Paste a log to see how it reads."
    cards={false}
    style.max-height="20rem"
  >
    view cell(row, field) {
      match field {
        "cable" => "{metres(row.cable)}"
        "clock" => "{clocks_text(row.clocks)}"
        else => "{@table.cell_text(row, field)}"
      }
    }
  </data_table.Table>
}
