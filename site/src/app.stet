import widgets/dialog
import widgets/shortcuts { Command }
import widgets/toasts
import widgets/tooltips
import ./views/top_bar { TopBar }
import ./views/tunnel_list { TunnelList }
import ./views/tunnel_page { TunnelPage }
import ./workspace

type Shortcut = undo | redo

const commands = [
  Command { id: Shortcut.undo, label: "Undo", keys: "mod+z" },
  Command { id: Shortcut.redo, label: "Redo", keys: "mod+shift+z" },
]

view Page() {
  var listener = shortcuts.Listener()

  <div
    class="app"
    on.keydown={match @listener.press(event, commands) else return {
      :undo => workspace.undo()
      :redo => workspace.redo()
    }}
  >
    <TopBar/>
    <aside class="sidebar stack">
      <TunnelList/>
      <p class="pitch muted">
        "Puts camera logs from opposite ends of a tunnel onto one scale. Paste the logs, map "
        "their codes, pin landmarks and export the schedule."
      </p>
    </aside>
    <main>
      if workspace.is_unreadable {
        <p class="alert danger" role="alert">
          "The project in this browser couldn't be read, so this is the example."
        </p>
      }
      if workspace.current is some(alignment) {
        <TunnelPage key={alignment.tunnel.id} alignment={alignment}/>
      } else {
        <div class="empty">
          <h1>"No tunnels yet"</h1>
          <p>
            "Add a tunnel with its two shafts and its length, and then paste in the crews' logs."
          </p>
        </div>
      }
    </main>
    <dialog.ConfirmDialog/>
    <toasts.ToastList/>
    <tooltips.Tooltips/>
  </div>
}
