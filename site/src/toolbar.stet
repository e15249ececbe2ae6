// The controls along the top, which are about the whole piece.
import browser
import icons { Icon }
import widgets/toasts
import ./notation
import ./studio

pub view Toolbar() {
  <header>
    <h1>"Nesting Doll Rhythms"</h1>
    <div class="tools">
      <button
        class="ghost icon"
        aria-label="Undo"
        data-tip="Undo"
        disabled={not studio.can_undo}
        on.click={studio.step_back()}
      >
        <Icon name={icons.undo_2}/>
      </button>
      <button
        class="ghost icon"
        aria-label="Redo"
        data-tip="Redo"
        disabled={not studio.can_redo}
        on.click={studio.step_forward()}
      >
        <Icon name={icons.redo_2}/>
      </button>
      <button class="ghost" on.click={copy_link()}><Icon name={icons.link}/>"Copy link"</button>
    </div>
  </header>
}

action copy_link() {
  skip if running

  link = "{window.location.origin}{window.location.pathname}?piece={notation.write(studio.piece)}"
  if await Clipboard.write(link) {
    toasts.show("Copied a link to this rhythm.", kind: :success)
  } else {
    toasts.show("The browser wouldn't copy it. The link is {link}", duration: 0s)
  }
}
