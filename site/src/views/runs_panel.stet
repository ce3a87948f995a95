import icons { Icon }
import widgets/toasts
import ../drawing/stretch { draw_stretch }
import ../rules/aligned_run { AlignedRun }
import ../rules/alignment { Alignment }
import ../workspace
import ./parts { IconButton }
import ./run_form { RunForm }
import ./run_table { RunTable }
import ./sheet { Sheet }

pub view RunsPanel(alignment: Alignment, edit run_id: Text) {
  live chosen = alignment.runs.first_where(it => it.run.id == @run_id) else alignment.runs.first()

  if @chosen is some(shown) {
    <div class="segmented run-choice" role="group" aria-label="Run to show">
      for other in alignment.runs key other.run.id {
        <button aria-pressed={other.number == shown.number} on.click={@run_id = other.run.id}>
          "{other.title()} · {other.run.crew}"
        </button>
      }
    </div>
    <RunDetail key={shown.run.id} alignment={alignment} aligned_run={shown}/>
  } else {
    <p class="empty">"Nobody has surveyed this tunnel yet. Paste a crew's log to begin."</p>
  }
}

view RunDetail(alignment: Alignment, aligned_run: AlignedRun) {
  var is_editing = false
  var width = 1000.0
  live tunnel = alignment.tunnel

  fn reverse() {
    workspace.change_tunnel(@tunnel.id, it => { it = it.with_run_reversed(aligned_run.run.id) })
  }

  fn delete() {
    workspace.change_tunnel(@tunnel.id, it => it.remove_run(aligned_run.run.id))
    toasts.show("Deleted the run by {aligned_run.run.crew}. Undo brings it back.")
  }

  <div class="toolbar">
    <p>{@tunnel.describe_run(aligned_run.run)}</p>
    <button class="ghost" on.click={reverse()}>
      <Icon name={icons.arrow_right_left}/>"Reverse"
    </button>
    <button class="ghost" on.click={@is_editing = true}>
      <Icon name={icons.pencil}/>"Edit run"
    </button>
    <IconButton icon={icons.trash_2} label="Delete run" on.click={delete()}/>
  </div>
  <figure class="figure">
    <Sheet id="stretch" drawing={draw_stretch(alignment, aligned_run, @width)} width={edit @width}/>
    <figcaption>
      "Each thread is a line of the log. Cable is stretched evenly between pins and ties, and not at all beyond the last."
    </figcaption>
  </figure>
  <RunTable alignment={alignment} aligned_run={aligned_run}/>
  if @is_editing {
    <RunForm
      key={aligned_run.run.id}
      tunnel={@tunnel}
      existing={aligned_run.run}
      on.save={@is_editing = false}
      on.cancel={@is_editing = false}
    />
  }
}
