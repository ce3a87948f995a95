import icons { Icon }
import json
import uploads
import widgets/dialog
import widgets/menus
import widgets/toasts
import ../example { example_project }
import ../rules/project { Project }
import ../workspace

pub view ProjectMenu() {
  <menus.Popover class="ghost" aria-label="Project" popup_label="Project's file">
    view label() {
      <Icon name={icons.folder}/><span class="wide-only">"Project"</span>
    }
    <div class="project-actions">
      <p class="muted">
        "Your work is kept in this browser. Save it as a file to back it up or pass it on."
      </p>
      <button on.click={save_file()}>"Save as a file"</button>
      <uploads.FileButton
        accept=".json"
        multiple={false}
        on.files={for file in value { open_file(file) }}
      >
        "Open a saved file"
      </uploads.FileButton>
      <button
        on.click={replace_with(Project { tunnels: [] }, "Start empty?", "Cleared the project.")}
      >
        "Start empty"
      </button>
      <button
        on.click={replace_with(example_project(), "Load the example?", "Loaded the example.")}
      >
        "Load the example"
      </button>
    </div>
  </menus.Popover>
}

fn save_file() {
  Files.download(
    Files.from_bytes("sewer-surveys.json", "application/json", json.encode(workspace.project))
  )
  menus.close_popover()
}

action open_file(file: File) {
  restart if running

  match json.try_decode<Project>((await Files.read_text(file)) else "") {
    some(opened) if opened.has_distinct_ids() =>
      replace_with(opened, "Open {Files.name(file)}?", "Opened {Files.name(file)}.")
    else => toasts.show("That isn't a saved project, so nothing has changed.", kind: :error)
  }
}

action replace_with(replacement: Project, question: Text, news: Text) {
  restart if running

  menus.close_popover()

  // Another tab may add a tunnel while the question is open, and then it's asked again.
  var agreed = 0
  while has_work(workspace.project) and workspace.project.tunnels.size != agreed {
    agreed = workspace.project.tunnels.size
    tunnels = agreed.with_noun("tunnel", "tunnels")
    detail = "{tunnels} will go. You can undo this only until you reload."
    if not await dialog.confirm(
      question,
      detail: detail,
      accept: "Remove {tunnels}",
      is_destructive: true,
    ) {
      return
    }
  }

  workspace.change(job => job = copy replacement)
  toasts.show("{news} Undo brings back what was here.")
}

fn has_work(job: Project) -> Bool { not job.tunnels.is_empty() and job != example_project() }
