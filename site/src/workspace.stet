// The project that's open. It's saved in the browser, and changes only through this file.
import storage
import extra/undo { History }
import ./example { example_project }
import ./rules/alignment { align }
import ./rules/project { Project, Tunnel }

var history = History<Project>.new(max_steps: 100)

// Undoing past another tab's change would erase it.
live store =
  storage.slot("project", example_project(), area: :unsent, on.outside_change: @history.clear())

live open_id = storage.slot("open-tunnel", "", area: :session)

pub live project = @store.value
pub live alignments = @project.tunnels.map(tunnel => align(tunnel, @project.codes))

pub live current =
  @alignments.first_where(it => it.tunnel.id == @open_id.value) else @alignments.first()

pub live is_unreadable = @store.is_unreadable
pub live can_undo = @history.can_undo()
pub live can_redo = @history.can_redo()

pub fn open_tunnel(id: Str) { @open_id.set(id) }

// Makes a change as one step that can be undone.
pub fn change(make_change: fn(edit Project)) {
  @store.read_again()
  var changed = copy @store.value
  @history.change(edit changed, make_change)
  @store.set(changed)
}

// This does nothing if another tab has just deleted the tunnel.
pub fn change_tunnel(id: Str, make_change: fn(edit Tunnel)) {
  change(job => {
    i = job.tunnels.find_where(tunnel => tunnel.id == id) else return
    make_change(edit job.tunnels[i])
  })
}

pub fn undo() {
  var earlier = copy @project
  if @history.undo(edit earlier) { go_to(earlier) }
}

pub fn redo() {
  var later = copy @project
  if @history.redo(edit later) { go_to(later) }
}

// Opens the tunnel that differs, so that nothing is undone out of sight.
fn go_to(version: Project) {
  differing = version.tunnels.find_where(tunnel => not @project.tunnels.has(tunnel))
  if differing is some(i) { open_tunnel(version.tunnels[i].id) }
  @store.set(version)
}
