import fields
import icons { Icon }
import extra/data_table { actions_column, column }
import widgets/dialog
import ../rules/distance { metres }
import ../rules/project { Landmark, Tunnel }
import ../workspace
import ./landmark_form { LandmarkForm }
import ./parts { IconButton }

data LandmarkRow { landmark: Landmark, pins: Text }
pub LandmarkRow is fields.Fields

pub view LandmarksPanel(tunnel: Tunnel) {
  var is_adding = false
  var editing: Landmark? = none
  live rows =
    tunnel.landmarks.map(landmark => LandmarkRow { landmark, pins: pins_text(tunnel, landmark) })
  live columns = [
    column("landmark.name", "Landmark"),
    column("landmark.at", "Distance (m)"),
    column("pins", "Pinned by", cell_class: "wrap"),
    actions_column("Actions", width: 96),
  ]
  live table =
    data_table.table(@rows, row => row.landmark.id, @columns, default_sort: "landmark.at")

  fn delete(id: Str) {
    workspace.change_tunnel(tunnel.id, it => it.remove_landmark(id))
  }

  <div class="toolbar">
    <p>"These are the places whose distances you know. Correct one, and its pins follow."</p>
    <button on.click={@is_adding = true}><Icon name={icons.plus}/>"Add a landmark"</button>
  </div>
  <data_table.Table
    table={@table}
    label="Known landmarks"
    class="landmarks"
    empty="There are none yet, but a run can be pinned to either shaft."
  >
    view cell(row, field) {
      match field {
        "landmark.at" => "{metres(row.landmark.at)}"
        "actions" => {
          <IconButton
            icon={icons.pencil}
            label="Edit {row.landmark.name}"
            on.click={@editing = row.landmark}
          />
          <IconButton
            icon={icons.trash_2}
            label="Delete {row.landmark.name}"
            on.click={delete(row.landmark.id)}
          />
        }
        else => "{@table.cell_text(row, field)}"
      }
    }
  </data_table.Table>
  <data_table.Footer table={@table}/>
  if @is_adding or @editing is not none {
    <LandmarkDialog
      tunnel={tunnel}
      existing={@editing.map(opened => latest_of(opened, tunnel))}
      on.close={(@is_adding, @editing) = (false, none)}
    />
  }
}

view LandmarkDialog(tunnel: Tunnel, existing: Landmark?, on.close) {
  fn save(landmark: Landmark) {
    workspace.change_tunnel(tunnel.id, it => it.save_landmark(landmark))
    on.close()
  }

  <dialog.Dialog aria-label="Landmark details" on.close={on.close()}>
    <div class="stack">
      <h2>
        if existing is none { "New landmark" } else { "Edit this landmark" }
      </h2>
      <LandmarkForm
        key={existing?.id else ""}
        tunnel={tunnel}
        existing={existing}
        accept="Save landmark"
        on.save={save(value)}
        on.cancel={on.close()}
      />
    </div>
  </dialog.Dialog>
}

// Another tab may have changed the landmark. If it's been deleted, saving brings it back.
fn latest_of(landmark: Landmark, tunnel: Tunnel) -> Landmark {
  tunnel.landmarks.first_where(it => it.id == landmark.id) else landmark
}

fn pins_text(tunnel: Tunnel, landmark: Landmark) -> Text {
  var mentions = List<Text>()
  for i, run in tunnel.runs {
    pin = run.pins.first_where(it => it.anchor == :landmark(landmark.id)) else continue
    mentions.push("Run {i + 1} at {metres(pin.cable)} m")
  }

  if mentions.is_empty() { "No run" } else { mentions.join(", ") }
}
