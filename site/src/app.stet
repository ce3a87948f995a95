import icons { Icon }
import widgets/tooltips
import ./views/tunnel_list { TunnelList }
import ./views/tunnel_page { TunnelPage }
import ./workspace

view Page() {
  <div class="app">
    <header class="top-bar row dark">
      <span class="wordmark"><Icon name={icons.arrow_right_left}/>"Sewer Survey Aligner"</span>
    </header>
    <aside class="sidebar stack">
      <TunnelList/>
    </aside>
    <main>
      if workspace.current is some(aligned) {
        <TunnelPage key={aligned.tunnel.id} aligned={aligned}/>
      }
    </main>
    <tooltips.Tooltips/>
  </div>
}
