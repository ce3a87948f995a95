import icons { Icon }
import ../workspace
import ./parts { IconButton }

pub view TopBar() {
  <header class="top-bar row dark">
    <span class="wordmark"><Icon name={icons.arrow_right_left}/>"Sewer Survey Aligner"</span>
    <IconButton
      icon={icons.undo_2}
      label="Undo"
      disabled={not workspace.can_undo}
      on.click={workspace.undo()}
    />
    <IconButton
      icon={icons.redo_2}
      label="Redo"
      disabled={not workspace.can_redo}
      on.click={workspace.redo()}
    />
  </header>
}
