// The dialog in which kept pieces are named and deleted.
import widgets/dialog
import ./cupboard
import ./kept { Kept, max_name, name_from }
import ./studio
import ./words

action ask_to_delete(id: Text, title: Text) {
  skip if running

  is_sure = await dialog.confirm(
    "Delete “{title}”?",
    detail: "Undo won't bring it back.",
    accept: "Delete",
    is_destructive: true,
  )
  if is_sure { cupboard.delete(id) }
}

pub view KeptDialog(on.close) {
  var naming: Kept? = none

  <dialog.Dialog class="kept-pieces" aria-label="Your pieces" on.close={on.close()}>
    <h2>"Your pieces"</h2>
    <ul class="list" tabindex="-1">
      for (kept, piece) in cupboard.pieces key kept.id {
        <li>
          <div>
            {words.kept_title(kept, piece)}
            if kept.name != "" { <small>{words.kept_label(kept, piece)}</small> }
            if piece == studio.piece { <small>"On the stage now"</small> }
          </div>
          <button class="small" aria-label="Name piece {kept.number}" on.click={@naming = kept}>
            "Name"
          </button>
          <button
            class="small ghost danger"
            aria-label="Delete piece {kept.number}"
            on.click={ask_to_delete(kept.id, words.kept_title(kept, piece))}
          >
            "Delete"
          </button>
        </li>
      }
    </ul>
    if cupboard.pieces.is_empty() { <p class="muted">"No pieces are kept now."</p> }
    <footer><button on.click={on.close()}>"Close"</button></footer>
  </dialog.Dialog>
  if @naming is some(kept) { <Naming kept={kept} on.close={@naming = none}/> }
}

view Naming(kept: Kept, on.close) {
  var typed: Text = kept.name
  live name = name_from(@typed)

  fn save() {
    cupboard.rename(kept.id, @name else return)
    on.close()
  }

  <dialog.Dialog aria-label="Name your piece" on.close={on.close()}>
    <h2>"Name your piece {kept.number}"</h2>
    <form on.submit={save()}>
      <label>
        "Name"
        <input autofocus autocomplete="off" aria-invalid={@name is none} value={edit @typed}/>
      </label>
      <p role="status" class={if @name is none { "danger" } else { "muted" }}>
        if @name is none {
          "That's too long. A name has at most {max_name} characters."
        } else {
          "Leave it blank to go by the number."
        }
      </p>
      <footer>
        <button type="button" on.click={on.close()}>"Cancel"</button>
        <button class="primary" disabled={@name is none}>"Save"</button>
      </footer>
    </form>
  </dialog.Dialog>
}
