// Small pieces that several screens share.
import icons { Icon }

pub view IconButton(icon: icons.Drawing, label: Str, ...button) {
  <button type="button" class="ghost icon" aria-label={label} data-tip={label} ...>
    <Icon name={icon}/>
  </button>
}

// The end of a dialog's form, with the reason that it was turned down, if it was.
pub view FormFooter(problem: Text?, accept: Str, on.cancel) {
  if problem is some(message) { <p class="alert danger" role="alert">{message}</p> }
  <footer>
    <button class="primary">{accept}</button>
    <button type="button" on.click={on.cancel()}>"Cancel"</button>
  </footer>
}

// Keeps a form's field up to date until someone changes it. Otherwise saving the form would undo
// whatever another tab had saved since it opened.
pub view Follow<T: Equal + Copy + Owned>(saved: T, edit field: T) {
  var previous = saved

  task follow {
    restart on saved

    if @field == @previous { @field = saved }
    @previous = saved
  }
}
