import page
import ../rules/distance { metres }
import ../rules/project { Landmark, Tunnel }
import ./parts { Follow, FormFooter }

// Edits a landmark, or makes one if `existing` is none. The caller may turn it down too, by setting
// `problem`.
pub view LandmarkForm(
  tunnel: Tunnel,
  existing: Landmark?,
  accept: Str,
  edit problem: Text? = none,
  on.save: Landmark,
  on.cancel,
) {
  var name: Text = existing?.name else ""
  var typed_distance = existing.map(landmark => metres(landmark.at)) else ""

  fn save() {
    at = distance.parse(@typed_distance) else 0
    if @name.is_blank() {
      @problem = "Name the landmark."
    } else if not (0 < at < tunnel.length) {
      @problem = "Give a distance between the shafts, which are {metres(tunnel.length)} m apart."
    } else {
      on.save(Landmark { id: existing?.id else "{page.uuid()}", name: @name.trim(), at })
    }
  }

  if existing is some(landmark) {
    <Follow saved={landmark.name} field={edit @name}/>
    <Follow saved={metres(landmark.at)} field={edit @typed_distance}/>
  }
  <form on.submit={save()}>
    <div class="fields">
      <label>"Landmark's name" <input value={edit @name}/></label>
      <label>
        "Metres from {tunnel.first_shaft}" <input inputmode="decimal" value={edit @typed_distance}/>
      </label>
    </div>
    <FormFooter problem={@problem} accept={accept} on.cancel={on.cancel()}/>
  </form>
}
