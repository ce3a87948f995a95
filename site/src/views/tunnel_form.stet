import page
import widgets/dialog
import ../rules/distance { metres }
import ../rules/project { Tunnel, TunnelLength }
import ../workspace
import ./parts { Follow, FormFooter }

// Edits a tunnel, or adds one if `existing` is none.
pub view TunnelForm(existing: read Tunnel?, on.close) {
  var name: Text = existing?.name else ""
  var first_shaft: Text = existing?.first_shaft else ""
  var last_shaft: Text = existing?.last_shaft else ""
  var typed_length = existing.map(tunnel => metres(tunnel.length)) else ""
  var problem: Text? = none

  fn save() {
    length = TunnelLength.of(distance.parse(@typed_length) else 0) else {
      @problem = "Give the length in metres, such as 84.5."
      return
    }

    details = Tunnel {
      id: existing?.id else "{page.uuid()}",
      name: @name.trim(),
      first_shaft: @first_shaft.trim(),
      last_shaft: @last_shaft.trim(),
      length,
    }

    @problem = objection(details, existing)
    if @problem is not none { return }
    workspace.change(job => job.save_details(details))
    workspace.open_tunnel(details.id)
    on.close()
  }

  if existing is some(tunnel) {
    <Follow saved={tunnel.name} field={edit @name}/>
    <Follow saved={tunnel.first_shaft} field={edit @first_shaft}/>
    <Follow saved={tunnel.last_shaft} field={edit @last_shaft}/>
    <Follow saved={metres(tunnel.length)} field={edit @typed_length}/>
  }
  <dialog.AlertDialog aria-label="Tunnel" on.close={on.close()}>
    <form on.submit={save()}>
      <h2>
        if existing is none { "New tunnel" } else { "Edit this tunnel" }
      </h2>
      <label>"Name" <input value={edit @name}/></label>
      <div class="fields">
        <label>"First shaft" <input value={edit @first_shaft}/></label>
        <label>"Last shaft" <input value={edit @last_shaft}/></label>
        <label>"Length in metres" <input inputmode="decimal" value={edit @typed_length}/></label>
      </div>
      <p class="muted">
        "Distances count from the first shaft, which is usually the upstream one."
      </p>
      <FormFooter problem={@problem} accept="Save tunnel" on.cancel={on.close()}/>
    </form>
  </dialog.AlertDialog>
}

fn objection(details: Tunnel, existing: read Tunnel?) -> Text? {
  if details.name.is_empty() or details.first_shaft.is_empty() or details.last_shaft.is_empty() {
    return "Name the tunnel and both its shafts."
  }

  if details.first_shaft == details.last_shaft { return "The two shafts need different names." }
  outside = try (try existing).landmarks.first_where(landmark => landmark.at >= details.length)
  "{outside.name} is at {metres(outside.at)} m, so the tunnel has to be longer than that."
}
