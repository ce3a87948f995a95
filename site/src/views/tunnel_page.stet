import icons { Icon }
import widgets/tabs
import widgets/toasts
import ../example { is_example }
import ../rules/alignment { Alignment }
import ../rules/coverage { Condition }
import ../rules/distance { metres }
import ../rules/findings { count_defects }
import ../rules/project { Tunnel }
import ../rules/queries/queries { Remedy, list_queries }
import ../rules/schedule
import ../workspace
import ./codes_panel { CodesPanel }
import ./export_menu { ExportMenu }
import ./landmarks_panel { LandmarksPanel }
import ./parts { IconButton }
import ./query_list { QueryList }
import ./run_form { RunForm }
import ./runs_panel { RunsPanel }
import ./schedule_table { ScheduleTable }
import ./strip_figure { StripFigure }
import ./tunnel_form { TunnelForm }

table Section | label: Str {
  schedule    | "Schedule"
  runs        | "Runs and pins"
  landmarks   | "Landmarks"
  codes       | "Codes"
}

pub view TunnelPage(alignment: Alignment) {
  var section = Section.schedule
  var run_id = ""
  var is_pasting = false

  fn show_run(id: Str) { (@section, @run_id, @is_pasting) = (:runs, id, false) }

  fn go_to(remedy: Remedy) {
    match remedy {
      :codes => @section = :codes
      :run(id) => show_run(id)
    }

    Window.scroll_to("sections")
  }

  <Heading tunnel={alignment.tunnel}>
    <ExportMenu alignment={alignment}/>
    <button class="primary" on.click={@is_pasting = true}>
      <Icon name={icons.clipboard_paste}/>"Paste a log"
    </button>
  </Heading>
  <Totals alignment={alignment}/>
  <StripFigure key={alignment.tunnel.length} alignment={alignment}/>
  <QueryList open={list_queries(alignment)} on.settle={go_to(value)}/>
  <tabs.Tabs
    id="sections"
    aria-label="Sections"
    items={Section.all}
    selected={@section}
    on.select={@section = value}
  >
    view label(item) { {item.label} }
  </tabs.Tabs>
  <tabs.Panel id="sections" class="panel">
    match @section {
      :schedule => <ScheduleTable rows={schedule.rows(alignment)}/>
      :runs => <RunsPanel alignment={alignment} run_id={edit @run_id}/>
      :landmarks => <LandmarksPanel tunnel={alignment.tunnel}/>
      :codes => <CodesPanel alignment={alignment}/>
    }
  </tabs.Panel>
  if @is_pasting {
    <RunForm
      key="new"
      tunnel={alignment.tunnel}
      existing={none}
      on.save={show_run(value)}
      on.cancel={@is_pasting = false}
    />
  }
}

view Heading(tunnel: Tunnel, children: view()) {
  var is_editing = false

  fn delete() {
    workspace.change(job => job.tunnels.retain(other => other.id != tunnel.id))
    toasts.show("Deleted {tunnel.name}. Undo brings it back.")
  }

  <header class="toolbar">
    <hgroup>
      <h1>{tunnel.name}</h1>
      <p>
        <span>{tunnel.summary()}</span>
        if is_example(tunnel) { " " <span class="badge">"Made-up example"</span> }
      </p>
    </hgroup>
    <IconButton icon={icons.pencil} label="Edit tunnel" on.click={@is_editing = true}/>
    <IconButton icon={icons.trash_2} label="Delete tunnel" on.click={delete()}/>
    children()
  </header>
  if @is_editing {
    <TunnelForm key={tunnel.id} existing={tunnel} on.close={@is_editing = false}/>
  }
}

view Totals(alignment: Alignment) {
  <dl class="totals">
    <div><dt>"Defects"</dt><dd>"{count_defects(alignment.findings)}"</dd></div>
    for condition in Condition.all {
      <div style.border-color={condition.color}>
        <dt>{condition.label}</dt>
        <dd>"{metres(coverage.total(alignment.lengths, condition))} m"</dd>
      </div>
    }
  </dl>
}
