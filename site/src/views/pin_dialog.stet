import widgets/dialog
import ../rules/aligned_run { AlignedRun }
import ../rules/distance { Distance, metres, signed_metres }
import ../rules/pinning { can_pin }
import ../rules/project { Anchor, Landmark, Pin, Tunnel }
import ../workspace
import ./landmark_form { LandmarkForm }

// Asks where the camera really was at a reading.
pub view PinDialog(tunnel: Tunnel, aligned_run: AlignedRun, cable: Distance, on.close) {
  var problem: Text? = none
  live at = aligned_run.placement.locate(cable)

  fn pin_to(anchor: Anchor) {
    pin = Pin { cable, anchor }
    workspace.change_tunnel(tunnel.id, it => it.pin(aligned_run.run, aligned_run.log, pin))
    on.close()
  }

  fn add_and_pin(landmark: Landmark) {
    pin = Pin { cable, anchor: :landmark(landmark.id) }
    var trial = copy tunnel
    trial.save_landmark(landmark)
    if not can_pin(trial, aligned_run.run, pin) {
      @problem = "A pin there would put this run's observations out of order."
      return
    }

    workspace.change_tunnel(tunnel.id, it => {
      it.save_landmark(landmark)
      it.pin(aligned_run.run, aligned_run.log, pin)
    })

    on.close()
  }

  <dialog.Dialog aria-label="Pin" on.close={on.close()}>
    <div class="stack">
      <hgroup>
        <h2>"Pin {metres(cable)} m of cable"</h2>
        <p>"It's now placed {metres(@at)} m from {tunnel.first_shaft}. Where was it really?"</p>
      </hgroup>
      <div class="places">
        for i, place in tunnel.places().sorted_by(it => (it.at - @at).abs()) key i {
          fits = can_pin(tunnel, aligned_run.run, Pin { cable, anchor: place.anchor })
          <button
            class="plain"
            aria-label="Pin to {place.name}"
            disabled={not fits}
            on.click={pin_to(place.anchor)}
          >
            <span><b>{place.name}</b>" at {metres(place.at)} m"</span>
            <small class="muted">
              if fits { "moves it {signed_metres(place.at - @at)} m" } else { "out of order" }
              if fits and aligned_run.run.pins.any(pin => pin.anchor == place.anchor) {
                ", taking its pin"
              }
            </small>
          </button>
        }
      </div>
      <h3>"Or at a new landmark"</h3>
      <LandmarkForm
        key="new"
        tunnel={tunnel}
        existing={none}
        accept="Add and pin"
        problem={edit @problem}
        on.save={add_and_pin(value)}
        on.cancel={on.close()}
      />
    </div>
  </dialog.Dialog>
}
