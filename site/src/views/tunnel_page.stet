import ../rules/alignment { Alignment }
import ../rules/coverage { Condition }
import ../rules/distance { metres }
import ../rules/findings { count_defects }
import ../rules/schedule
import ./schedule_table { ScheduleTable }
import ./strip_figure { StripFigure }

pub view TunnelPage(aligned: Alignment) {
  live rows = schedule.rows(aligned)

  <header class="row">
    <hgroup>
      <h1>{aligned.tunnel.name}</h1>
      <p>{aligned.tunnel.summary()}</p>
    </hgroup>
  </header>
  <Totals aligned={aligned} defect_count={count_defects(aligned.findings)}/>
  <StripFigure key={aligned.tunnel.length} aligned={aligned}/>
  <ScheduleTable rows={@rows}/>
}

view Totals(aligned: Alignment, defect_count: Int) {
  <dl class="totals">
    <div><dt>"Defects"</dt><dd>"{defect_count}"</dd></div>
    for condition in Condition.all {
      <div style.border-color={condition.color}>
        <dt>{condition.label}</dt>
        <dd>"{metres(coverage.total(aligned.lengths, condition))} m"</dd>
      </div>
    }
  </dl>
}
