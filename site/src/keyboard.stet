// The keyboard's shortcuts.
import widgets/shortcuts { Command }
import ./changes { Change }
import ./copying
import ./doll { Count }
import ./dragging
import ./editing
import ./history
import ./lens
import ./pacing
import ./player
import ./studio
import ./walking { Direction, walk }

pub type Deed =
  | play
  | make(Change)
  | fatten(Int)
  | copy_chosen
  | paste
  | walk(Direction)
  | look_closer
  | show_all
  | undo
  | redo

// Whether it's done again and again while its key is held.
fn repeats(deed: Deed) -> Bool {
  match deed {
    :fatten(_) | :walk(_) | :look_closer | :show_all | :undo | :redo => true
    :play | :make(_) | :copy_chosen | :paste => false
  }
}

pub const commands: List<Command<Deed>> = [
  Command { id: Deed.play, label: "Play or stop", keys: "space" },
  Command { id: Deed.make(:repaint(none)), label: "Close her", keys: "1" },
  Command { id: Deed.fatten(1), label: "Fatter", keys: "f" },
  Command { id: Deed.fatten(-1), label: "Thinner", keys: "t" },
  Command { id: Deed.make(:toggle_silence), label: "Silence or wake", keys: "s" },
  Command { id: Deed.make(:enclose(2)), label: "Enclose the family", keys: "e" },
  Command { id: Deed.make(:rearrange(:earlier)), label: "Move her earlier", keys: "shift+left" },
  Command { id: Deed.make(:rearrange(:later)), label: "Move her later", keys: "shift+right" },
  Command { id: Deed.make(:rearrange(:start_here)), label: "Start here", keys: "h" },
  Command { id: Deed.make(:rearrange(:twin)), label: "Twin", keys: "w" },
  Command { id: Deed.make(:rearrange(:take_out)), label: "Take out", keys: "x" },
  Command { id: Deed.make(:rearrange(:group(2))), label: "Group two", keys: "g" },
  Command { id: Deed.make(:rearrange(:ungroup)), label: "Ungroup", keys: "u" },
  Command { id: Deed.make(:backwards), label: "Backwards", keys: "b" },
  Command { id: Deed.copy_chosen, label: "Copy", keys: "c" },
  Command { id: Deed.paste, label: "Paste", keys: "v" },
  Command { id: Deed.walk(:earlier), label: "Doll before", keys: "left" },
  Command { id: Deed.walk(:later), label: "Doll after", keys: "right" },
  Command { id: Deed.walk(:outward), label: "Out, or up a shelf", keys: "up" },
  Command { id: Deed.walk(:inward), label: "In, or down a shelf", keys: "down" },
  Command { id: Deed.look_closer, label: "Look closer", keys: "l" },
  Command { id: Deed.show_all, label: "Show all", keys: "a" },
  Command { id: Deed.undo, label: "Undo", keys: "mod+z" },
  Command { id: Deed.redo, label: "Redo", keys: "mod+shift+z" },
]

// These are kept apart, so that the help can cover all six in one sentence.
const openings = [2, 3, 4, 5, 6, 7].map(count => opening(count))

var listener = shortcuts.Listener()

fn opening(count: Count) -> Command<Deed> {
  Command { id: Deed.make(:open(count)), label: "Open into {count}", keys: "{count}" }
}

pub fn press(event: KeyEvent) {
  player.keep_ahead_of(event)
  if event.key == "Escape" { return dragging.restore_girth() }
  deed = @listener.press(event, commands + openings) else return
  if not pacing.may_step(event) { return }
  dragging.finish()
  if repeats(deed) or not event.repeat { perform(deed) }
}

fn perform(deed: Deed) {
  match deed {
    :play => player.toggle()
    :make(change) => {
      editing.make(change)
      if change.is_rearrangement() { focus_chosen() }
    }
    :fatten(amount) => editing.fatten(amount)
    :copy_chosen => copying.copy_chosen()
    :paste => copying.paste()
    :walk(direction) => {
      studio.choose(walk(studio.piece, studio.chosen, direction))
      focus_chosen()
    }
    :look_closer => lens.look_closer()
    :show_all => lens.show_all()
    :undo => history.step_back()
    :redo => history.step_forward()
  }
}

fn focus_chosen() { Window.focus_match(".doll[aria-pressed=true]", 0) }
