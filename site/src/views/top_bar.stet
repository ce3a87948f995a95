import icons { Icon }
import ../workspace
import ./help { Help }
import ./parts { IconButton }
import ./project_menu { ProjectMenu }

pub view TopBar() {
  var shows_help = false

  <header class="top-bar row dark">
    <span class="wordmark"><Icon name={icons.arrow_right_left}/>"Sewer Survey Aligner"</span>
    <IconButton
      icon={icons.undo_2}
      label="Undo"
      disabled={not workspace.can_undo}
      on.click={workspace.undo()}
    />
    <IconButton
      icon={icons.redo_2}
      label="Redo"
      disabled={not workspace.can_redo}
      on.click={workspace.redo()}
    />
    <ProjectMenu/>
    <button class="ghost" aria-label="Help" on.click={@shows_help = true}>
      <Icon name={icons.circle_question_mark}/><span class="wide-only">"Help"</span>
    </button>
  </header>
  if @shows_help { <Help on.close={@shows_help = false}/> }
}
