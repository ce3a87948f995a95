import fields
import extra/data_table { column }
import ../rules/alignment { Alignment }
import ../rules/codes { Kind, Role, key_for }
import ../workspace

// `remark` is the first that came with the code, as a clue to what it means.
data CodeRow { crew: Text, code: Text, lines: Int = 0, remark: Text = "" }
pub CodeRow is fields.Fields

pub view CodesPanel(alignment: Alignment) {
  var query = data_table.Query { page_size: 50 }
  live columns = [
    column("code", "Code"),
    column("crew", "Crew"),
    column("meaning", "Means", has_data: false),
    column("lines", "Lines"),
    column("remark", "A remark with it", cell_class: "wrap"),
  ]
  live table = data_table.table(
    code_rows(alignment),
    row => "{row.crew}\n{row.code}",
    @columns,
    @query,
    on.query: @query = value,
  )

  <p>
    "Common codes start with their usual meanings. A meaning that you choose holds for that crew in every tunnel."
  </p>
  <data_table.Table
    table={@table}
    label="Codes in use"
    class="codes"
    empty="Codes appear here once you've pasted a log."
  >
    view cell(row, field) {
      if field == "meaning" {
        <Meaning crew={row.crew} code={row.code}/>
      } else {
        "{@table.cell_text(row, field)}"
      }
    }
  </data_table.Table>
  <data_table.Footer table={@table}/>
}

view Meaning(crew: Str, code: Str) {
  live kind = workspace.project.codes.kind_of(crew, code)

  <select
    class="meaning"
    class.unmapped={@kind == :unmapped}
    aria-label="Meaning of {code} for {crew}"
    value={@kind}
    on.change={workspace.change(job => job.codes.choose(crew, code, value))}
  >
    for role in Role.all {
      <optgroup label={role.label}>
        for choice in Kind.all.filter(it => it.role == role) {
          <option value={choice.name}>{choice.label}</option>
        }
      </optgroup>
    }
  </select>
}

// A crew's own codes come first. Mapping one doesn't move it, so the rows stay under the pointer.
fn code_rows(alignment: Alignment) -> List<CodeRow> {
  var rows = Map<(Text, Text), CodeRow>()
  for aligned_run in alignment.runs {
    crew = aligned_run.run.crew
    for entry in aligned_run.log.entries {
      edit row = rows.get_or_insert(key_for(crew, entry.code), CodeRow { crew, code: entry.code })
      row.lines += 1
      if row.remark.is_empty() { row.remark = entry.remark.text() }
    }
  }

  rows.values().sorted_by(row => (codes.usual_kind(row.code) != :unmapped, row.code[..]))
}
