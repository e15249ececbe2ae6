// The keyboard's shortcuts.
import widgets/shortcuts { Command }
import ./changes { Change }
import ./copying
import ./doll { Count }
import ./dragging
import ./editing
import ./history
import ./lens
import ./player
import ./studio
import ./walking { Direction, walk }

pub type Deed =
  | play
  | make(Change)
  | fatten(Int)
  | copy_chosen
  | paste
  | walk(Direction)
  | look_closer
  | show_all
  | undo
  | redo

pub const commands: List<Command<Deed>> = [
  Command { id: Deed.play, label: "Play or stop", keys: "space" },
  Command { id: Deed.make(:repaint(none)), label: "Close her", keys: "1" },
  Command { id: Deed.fatten(1), label: "Fatter", keys: "f" },
  Command { id: Deed.fatten(-1), label: "Thinner", keys: "t" },
  Command { id: Deed.make(:toggle_silence), label: "Silence or wake", keys: "s" },
  Command { id: Deed.make(:enclose(2)), label: "Enclose the family", keys: "e" },
  Command { id: Deed.make(:rearrange(:earlier)), label: "Move her earlier", keys: "shift+left" },
  Command { id: Deed.make(:rearrange(:later)), label: "Move her later", keys: "shift+right" },
  Command { id: Deed.make(:rearrange(:start_here)), label: "Start here", keys: "h" },
  Command { id: Deed.make(:rearrange(:twin)), label: "Twin", keys: "w" },
  Command { id: Deed.make(:rearrange(:take_out)), label: "Take out", keys: "x" },
  Command { id: Deed.make(:rearrange(:group(2))), label: "Group two", keys: "g" },
  Command { id: Deed.make(:rearrange(:ungroup)), label: "Ungroup", keys: "u" },
  Command { id: Deed.make(:backwards), label: "Backwards", keys: "b" },
  Command { id: Deed.copy_chosen, label: "Copy", keys: "c" },
  Command { id: Deed.paste, label: "Paste", keys: "v" },
  Command { id: Deed.walk(:earlier), label: "Doll before", keys: "left" },
  Command { id: Deed.walk(:later), label: "Doll after", keys: "right" },
  Command { id: Deed.walk(:outward), label: "Out, or up a shelf", keys: "up" },
  Command { id: Deed.walk(:inward), label: "In, or down a shelf", keys: "down" },
  Command { id: Deed.look_closer, label: "Look closer", keys: "l" },
  Command { id: Deed.show_all, label: "Show all", keys: "a" },
  Command { id: Deed.undo, label: "Undo", keys: "mod+z" },
  Command { id: Deed.redo, label: "Redo", keys: "mod+shift+z" },
]

// These are kept apart, so that the help can cover all six in one sentence.
const openings = [2, 3, 4, 5, 6, 7].map(count => opening(count))

const quick_step_ms = 35.0
const longest_rest_ms = 300.0

var listener = shortcuts.Listener()

// A held key makes its next step only after this time, on the clock of events and frames.
var ready_at = 0.0

fn opening(count: Count) -> Command<Deed> {
  Command { id: Deed.make(:open(count)), label: "Open into {count}", keys: "{count}" }
}

pub fn press(event: KeyEvent) {
  player.keep_ahead_of(event)
  if event.key == "Escape" { return dragging.cancel() }
  deed = @listener.press(event, commands + openings) else return
  if not may_step(event) { return }
  dragging.let_go()
  match deed {
    :play => if not event.repeat { player.toggle() }
    :make(change) => if not event.repeat {
      editing.make(change)
      if change.is_rearrangement() { focus_chosen() }
    }
    :fatten(amount) => editing.fatten(amount)
    :copy_chosen => if not event.repeat { copying.copy_chosen() }
    :paste => if not event.repeat { copying.paste() }
    :walk(direction) => {
      studio.choose(walk(studio.piece, studio.chosen, direction))
      focus_chosen()
    }
    :look_closer => lens.look_closer()
    :show_all => lens.show_all()
    :undo => history.step_back()
    :redo => history.step_forward()
  }
}

// The slider keeps its arrows, and acts on these keys by itself.
pub fn press_on_slider(event: KeyEvent) {
  if not event.key.starts_with("Arrow") and not event.key.starts_with("Page") { return }
  event.stop_propagation()
  player.keep_ahead_of(event)
  if not may_step(event) { event.prevent_default() }
}

// A held key's repeats are dropped until its last step is drawn. A separate press never is.
fn may_step(event: KeyEvent) -> Bool {
  if event.repeat and (let_page_draw.running or event.time_stamp <= @ready_at) { return false }
  let_page_draw(event.time_stamp)
  true
}

// The second frame can't begin until the first is drawn, and the player has a turn in each. A slow
// step leaves the browser more to paint after that, so it's given as long again. That doesn't go by
// a timer, which a held key could keep waiting too.
action let_page_draw(pressed_at: F64) {
  restart if running

  _ = await Window.next_frame()
  drawn_at = await Window.next_frame()
  @ready_at = drawn_at + (drawn_at - pressed_at - quick_step_ms).clamp(0.0, longest_rest_ms)
}

fn focus_chosen() { Window.focus_match(".doll[aria-pressed=true]", 0) }
