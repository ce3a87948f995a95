import icons { Icon }
import ../rules/alignment { Alignment }
import ../rules/coverage
import ../rules/distance { metres }
import ../workspace
import ./tunnel_form { TunnelForm }

pub view TunnelList() {
  var is_adding = false

  <nav aria-label="Tunnels">
    for alignment in workspace.alignments key alignment.tunnel.id {
      <TunnelButton alignment={alignment}/>
    }
  </nav>
  <button class="ghost" on.click={@is_adding = true}>
    <Icon name={icons.plus}/>"Add a tunnel"
  </button>
  if @is_adding {
    <TunnelForm key="new" existing={none} on.close={@is_adding = false}/>
  }
}

view TunnelButton(alignment: Alignment) {
  live gap = coverage.total(alignment.lengths, :unsurveyed)

  <button
    class="plain"
    aria-label="Open {alignment.tunnel.name}"
    aria-current={workspace.current?.tunnel.id == alignment.tunnel.id}
    on.click={workspace.open_tunnel(alignment.tunnel.id)}
  >
    <strong>{alignment.tunnel.name}</strong>
    <span class="bar">
      for length in alignment.lengths key length.span.from {
        <span
          style.flex-grow="{length.span.length()}"
          style.background-color={length.condition.color}
        ></span>
      }
    </span>
    <small class="muted">
      if @gap == 0 { "All surveyed" } else { "{metres(@gap)} m not surveyed" }
    </small>
  </button>
}
