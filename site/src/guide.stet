// What helps a newcomer: the welcome beside the first doll, the examples and the help.
import icons { Icon }
import widgets/dialog
import widgets/menus
import widgets/shortcuts
import ./cupboard
import ./editing
import ./examples { Example }
import ./kept_dialog { KeptDialog }
import ./keyboard
import ./piece { Piece }
import ./player
import ./studio
import ./switching
import ./words

fn hear(example: Example) {
  switching.pick(example.piece())
  player.play_from_start()
}

fn open_and_listen() {
  editing.make(:open(3))
  player.play_from_start()
}

pub view Welcome() {
  if studio.piece.families != Piece.one_doll().families { return }

  <section class="welcome">
    <h2>"This doll lasts one bar."</h2>
    <p>
      "Open her, and smaller dolls share her time. Each of them opens too, into rhythms within rhythms."
    </p>
    <button class="primary" on.click={open_and_listen()}>"Open her and listen"</button>
    <div>
      "Or hear"
      for example in [Example.clave, Example.tresillo, Example.ball] {
        <button class="link" on.click={hear(example)}>{example.title}</button>
      }
    </div>
  </section>
}

pub view ExampleMenu() {
  var shows_kept = false

  <menus.Menu class="ghost">
    view label() { <Icon name={icons.music}/>"Examples" }
    for example in Example.all {
      <menus.MenuItem on.click={hear(example)}>{example.title}</menus.MenuItem>
    }
    <menus.MenuItem on.click={switching.pick(Piece.one_doll())}>
      "Start again with one doll"
    </menus.MenuItem>
    if not cupboard.pieces.is_empty() {
      <hr/>
      <menus.MenuItem on.click={@shows_kept = true}>"Name or delete your pieces…"</menus.MenuItem>
    }
    for (kept, earlier) in cupboard.pieces key kept.id {
      <menus.MenuItem on.click={switching.pick(earlier)}>
        <span class="kept">{words.kept_title(kept, earlier)}</span>
      </menus.MenuItem>
    }
  </menus.Menu>
  if @shows_kept { <KeptDialog on.close={@shows_kept = false}/> }
}

pub view Help() {
  var is_open = false

  <button class="ghost icon" aria-label="Help" data-tip="Help" on.click={@is_open = true}>
    <Icon name={icons.circle_question_mark}/>
  </button>
  if @is_open {
    <dialog.Dialog class="help" aria-label="How it works" on.close={@is_open = false}>
      // Otherwise Close takes the focus, and a help that has to scroll opens at its foot.
      <h2 tabindex="-1" autofocus>"How it works"</h2>
      <p>
        "Time runs from left to right. Each bare doll knocks as her time begins, at the bead on the shelf below her. Click a doll to choose her, and drag her sideways to fatten or thin her."
      </p>
      <p>
        "Opening a doll paints her. Dolls painted alike share their insides, and dashes outline everywhere that a change will echo."
      </p>
      <p>
        "A doll can be moved among her sisters, twinned or taken out. Group puts her and the next sisters in a new doll, and Ungroup lets her dolls out, without moving a hit. Backwards reverses all that's inside her."
      </p>
      <p>
        "Copy remembers a doll as she is now, and Paste puts her in place of the chosen one, even in another piece. She keeps each paint whose insides are still the same, and gets fresh ones for the rest."
      </p>
      <p>
        "A gold thread joins hits that fall at exactly the same fraction of the bar. A blue ring is a hit that only nearly does. Hatching marks hits under 50 ms apart, which blur into a buzz."
      </p>
      <p>
        "A violet band marks where the families are too fast together: six or more moments in a row, each under 50 ms after the last, that no one family plays all of. Press a warning under the stage to go to its next place."
      </p>
      <p>"The keys " <kbd>"2"</kbd> " to " <kbd>"7"</kbd> " open the chosen doll."</p>
      <shortcuts.Sheet class="keys" commands={keyboard.commands}/>
      <footer><button on.click={@is_open = false}>"Close"</button></footer>
    </dialog.Dialog>
  }
}
