// The link that the page was opened by, which may spell a piece.
import router
import widgets/toasts
import ./notation

pub live text = router.query("piece")
pub live piece = notation.parse(@text else "")

task report_unreadable_link {
  restart on @text

  if @text is not none and @piece is none { toasts.show("That link's rhythm can't be read.") }
}

pub fn forget() {
  if @text is not none { router.replace("?") }
}
