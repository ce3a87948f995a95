import page
import text_search
import widgets/combobox
import widgets/dialog
import ../rules/log
import ../rules/project { End, Percent, Run, Tunnel, usual_slip_limit }
import ../workspace
import ./entry_rows { entry_rows }
import ./log_field { LogField, Mistakes, Preview }
import ./parts { Follow, FormFooter }

// Edits a run, or adds one if `existing` is none. `on.save` gets its id.
pub view RunForm(tunnel: Tunnel, existing: read Run?, on.save: Text, on.cancel) {
  var crew: Text = existing?.crew else ""
  var date = existing?.date

  // This has no default, since a wrong one would put every defect at the wrong end.
  var from: End? = existing?.from
  var slip_limit: Percent = existing?.slip_limit else usual_slip_limit
  var text: Text = existing?.log else ""
  var has_tried = false
  live cable_log = log.read(@text)

  live lost_pin_count = existing.map(run => run.lost_pins(@cable_log).size) else 0
  live lost_tie_count = existing.map(run => tunnel.lost_ties(run, @text, @cable_log).size) else 0

  fn objection() -> Text? {
    if @crew.is_blank() {
      return "Name the crew, so that their codes can be told from others'."
    }

    if @from is none { return "Choose the shaft that the camera went in by." }
    if not @cable_log.bad_lines.is_empty() {
      return "Mend the marked lines first. One may be a defect."
    }

    if @cable_log.entries.is_empty() { "Paste the crew's log." } else { none }
  }

  fn save() {
    @has_tried = true
    if objection() is not none { return }
    id: Text = existing?.id else "{page.uuid()}"
    pins = existing?.pins else []
    run = Run {
      id,
      crew: @crew.trim(),
      date: @date,
      from: @from else return,
      log: @text,
      pins,
      slip_limit: @slip_limit,
    }

    workspace.change_tunnel(tunnel.id, it => it.save_run(run))
    on.save(run.id)
  }

  // Escape is also how the keyboard leaves the log's field, so it may be pressed in passing.
  action ask_to_cancel() {
    skip if running

    is_unchanged = @text == (existing?.log else "")
    if is_unchanged
        or await dialog.confirm(
          "Discard your changes to this log?",
          accept: "Discard",
          decline: "Keep editing",
        ) {
      await on.cancel()
    }
  }

  if existing is some(run) {
    <Follow saved={run.crew} field={edit @crew}/>
    <Follow saved={run.date} field={edit @date}/>
    <Follow saved={some(run.from)} field={edit @from}/>
    <Follow saved={run.slip_limit} field={edit @slip_limit}/>
    <Follow saved={run.log} field={edit @text}/>
  }
  <dialog.AlertDialog class="roomy" aria-label="Run" on.close={ask_to_cancel()}>
    <form on.submit={save()}>
      <h2>
        if existing is none { "New run" } else { "Edit this run" }
      </h2>
      <div class="fields">
        <CrewField crew={edit @crew}/>
        <label>
          "Camera went in by"
          <select value={edit @from}>
            <option value="">"Choose a shaft"</option>
            for end in End.all {
              <option value={end.name}>{tunnel.shaft(end).name}</option>
            }
          </select>
        </label>
        <label>"Date, if known" <input type="date" value={edit @date}/></label>
        <label>
          "Most slip to accept (%)" <input inputmode="numeric" value={edit @slip_limit}/>
        </label>
      </div>
      <div class="halves">
        <LogField text={edit @text} bad_lines={@cable_log.bad_lines}/>
        <div class="stack">
          <h3>"How it reads"</h3>
          if @cable_log.bad_lines.is_empty() {
            <Preview rows={entry_rows(@cable_log.entries, @crew, workspace.project.codes)}/>
          } else {
            <Mistakes bad_lines={@cable_log.bad_lines}/>
          }
        </div>
      </div>
      if @lost_pin_count > 0 {
        <p class="alert warning">
          "Saving takes out {@lost_pin_count.with_noun("pin", "pins")} whose reading is no longer in the log."
        </p>
      }
      if @lost_tie_count > 0 {
        <p class="alert warning">
          "Saving takes out {@lost_tie_count.with_noun("tie", "ties")} whose reading is no longer in the log."
        </p>
      }
      <FormFooter
        problem={if @has_tried { objection() } else { none }}
        accept="Save run"
        on.cancel={on.cancel()}
      />
    </form>
  </dialog.AlertDialog>
}

// Offers the known crews, since a new spelling wouldn't get their codes.
view CrewField(edit crew: Text) {
  live known = workspace.project.crews().filter(name => text_search.contains(name, @crew))

  <label>
    "Crew"
    <combobox.Combobox
      aria-label="Crew"
      text={@crew}
      options={@known}
      no_options=""
      on.input={@crew = value}
      on.pick={@crew = value}
    >
      view row(name) { {name} }
    </combobox.Combobox>
  </label>
}
