// The project that's open. It's saved in the browser, and changes only through this file.
import storage
import ./example { example_project }
import ./rules/alignment { align }

live store = storage.slot("project", example_project(), area: :unsent)
live open_id = storage.slot("open-tunnel", "", area: :session)

pub live project = @store.value
pub live alignments = @project.tunnels.map(tunnel => align(tunnel, @project.codes))

pub live current =
  @alignments.first_where(it => it.tunnel.id == @open_id.value) else @alignments.first()

pub fn open_tunnel(id: Str) { @open_id.set(id) }
