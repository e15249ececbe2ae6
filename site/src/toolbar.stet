// The controls along the top, which are about the whole piece.
import browser
import icons { Icon }
import widgets/toasts
import ./guide { ExampleMenu, Help }
import ./history
import ./notation
import ./player
import ./slider { Slider }
import ./studio

pub view Toolbar() {
  <header>
    <h1>"Nesting Doll Rhythms"</h1>
    <Transport/>
    <div class="tools">
      <ExampleMenu/>
      <button
        class="ghost icon"
        aria-label="Undo"
        data-tip="Undo"
        disabled={not history.can_undo}
        on.click={history.step_back()}
      >
        <Icon name={icons.undo_2}/>
      </button>
      <button
        class="ghost icon"
        aria-label="Redo"
        data-tip="Redo"
        disabled={not history.can_redo}
        on.click={history.step_forward()}
      >
        <Icon name={icons.redo_2}/>
      </button>
      <button class="ghost" on.click={copy_link()}><Icon name={icons.link}/>"Copy link"</button>
      <Help/>
    </div>
  </header>
}

view Transport() {
  bar_ms = studio.piece.bar_ms

  <div class="transport">
    <button class="primary" on.click={player.toggle()}>
      if player.is_playing {
        <Icon name={icons.square}/>"Stop"
      } else {
        <Icon name={icons.play}/>"Play"
      }
    </button>
    <Slider/>
    <span id="tempo">"{(F64(bar_ms) / 1000.0).to_fixed(1)} s a bar"</span>
  </div>
}

action copy_link() {
  skip if running

  link = "{window.location.origin}{window.location.pathname}?piece={notation.write(studio.piece)}"
  if await Clipboard.write(link) {
    toasts.show("Copied a link to this rhythm.", kind: :success)
  } else {
    toasts.show("The browser wouldn't copy it. The link is {link}", duration: 0s)
  }
}
