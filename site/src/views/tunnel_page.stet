import icons
import widgets/toasts
import ../rules/alignment { Alignment }
import ../rules/coverage { Condition }
import ../rules/distance { metres }
import ../rules/findings { count_defects }
import ../rules/project { Tunnel }
import ../rules/schedule
import ../workspace
import ./parts { IconButton }
import ./schedule_table { ScheduleTable }
import ./strip_figure { StripFigure }
import ./tunnel_form { TunnelForm }

pub view TunnelPage(aligned: Alignment) {
  live rows = schedule.rows(aligned)

  <Heading tunnel={aligned.tunnel}/>
  <Totals aligned={aligned} defect_count={count_defects(aligned.findings)}/>
  <StripFigure key={aligned.tunnel.length} aligned={aligned}/>
  <ScheduleTable rows={@rows}/>
}

view Heading(tunnel: Tunnel) {
  var is_editing = false

  fn delete() {
    workspace.change(job => job.tunnels.retain(other => other.id != tunnel.id))
    toasts.show("Deleted {tunnel.name}. Undo brings it back.")
  }

  <header class="toolbar">
    <hgroup>
      <h1>{tunnel.name}</h1>
      <p>{tunnel.summary()}</p>
    </hgroup>
    <IconButton icon={icons.pencil} label="Edit tunnel" on.click={@is_editing = true}/>
    <IconButton icon={icons.trash_2} label="Delete tunnel" on.click={delete()}/>
  </header>
  if @is_editing {
    <TunnelForm key={tunnel.id} existing={tunnel} on.close={@is_editing = false}/>
  }
}

view Totals(aligned: Alignment, defect_count: Int) {
  <dl class="totals">
    <div><dt>"Defects"</dt><dd>"{defect_count}"</dd></div>
    for condition in Condition.all {
      <div style.border-color={condition.color}>
        <dt>{condition.label}</dt>
        <dd>"{metres(coverage.total(aligned.lengths, condition))} m"</dd>
      </div>
    }
  </dl>
}
