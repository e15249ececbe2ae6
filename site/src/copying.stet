// The doll who's copied, for as long as the page is open.
import widgets/toasts
import ./following { step_of_paste }
import ./history
import ./pasting { Copied, copy_of }
import ./studio
import ./words

var copied: Copied? = none

pub live can_paste = @copied is not none

pub fn copy_chosen() {
  @copied = copy_of(studio.piece, studio.chosen)

  // It's brief, since on a phone it may cover Paste.
  toasts.show("Copied {words.place_name(studio.chosen)}.", kind: :success, duration: 2s)
}

// Puts the copy in place of the chosen doll, or says why it can't.
pub fn paste() {
  if edit @copied is some(her) {
    changed = pasting.paste(studio.piece, studio.chosen, edit her) catch refusal {
      return toasts.show(refusal.reason)
    }

    history.commit(changed, step_of_paste(studio.piece, changed, studio.chosen), studio.chosen)
  }
}
