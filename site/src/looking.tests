// Whatever is done, a close look stays with its own doll, or ends.
import random
import test_tabs { BrowserTab, css, open_tab }
import ./changes { Change }
import ./examples { Example }
import ./following { Move }
import ./helpers { piece_of, random_piece }
import ./layout { is_around_view }
import ./page_helpers { Mute, chosen_in, in_view, pick, saved_in }
import ./palette { paint_name, wood_of }
import ./piece { Piece, Place }
import ./span { Span }
import ./speaker { Speaker }
import ./timeline { Timed, timed_at, unfold }
import ./tree_model { all_in, echoes_of, is_within, some_place, tree_at, trees_of }
import ./words

with test_tabs, Speaker = Mute {}

// It has echoes on other shelves, and families that go round twice.
const first_piece = "2400_A2BC_A.BCo_B.oC2o_C.o2oo"

const buttons: List<(Text, Change)> = [
  ("Open into 2", :open(2)),
  ("Open into 4", :open(4)),
  ("Fatter", :set_girth(2)),
  ("Silent", :toggle_silence),
  ("Bare wood", :repaint(none)),
  ("Paint {paint_name(1)}", :repaint(1)),
  ("Paint {paint_name(2)}", :repaint(2)),
  ("Fresh paint", :give_own_paint),
  ("Twice as long", :enclose(2)),
  ("Add a family", :add_family),
  ("Later", :rearrange(:later)),
  ("Twin", :rearrange(:twin)),
  ("Take out", :rearrange(:take_out)),
  ("Group 2", :rearrange(:group(2))),
  ("Ungroup", :rearrange(:ungroup)),
  ("Backwards", :backwards),
]

// Where each doll stood and where she stands now, for those who are in both pieces.
type Went = List<(Place, Place)>

fn places_in(piece: Piece) -> List<Place> { all_in(trees_of(piece)).map(it => it.0) }

fn dolls_in(piece: Piece) -> List<Timed> { with_insides(unfold(piece)) }

fn with_insides(dolls: [Timed]) -> List<Timed> {
  dolls.flat_map(doll => [doll] + with_insides(doll.inside))
}

fn went_by(was: Piece, now: Piece, place: Place, change: Change) -> Went {
  if change.moves_dolls() {
    after = tree_model.changed(was, place, change) catch _ { return stayed(was, now) }
    return after.filter_map(((to, tree)) => tree.from.map(from => (from, to)))
  }

  if was == now { return stayed(was, now) }
  match change {
    :enclose(_) => at_same_times(was, now, (from, to) => {
      to.family == from.family
        and to.path == if from.family == place.family { [0] + from.path } else { from.path }
    })
    :remove_family => {
      shelves = List.filled_by(was.families.size, i => i).filter(it => it != place.family)
      at_same_times(
        was,
        now,
        (from, to) => shelves[to.family] == from.family and to.path == from.path,
      )
    }
    :repaint(_) => stayed_outside(was, now, place)
    else => stayed(was, now)
  }
}

fn at_same_times(was: Piece, now: Piece, fits: fn(Place, Place) -> Bool) -> Went {
  after = dolls_in(now)
  dolls_in(was).flat_map(from => {
    after
      .filter(to => fits(from.place, to.place) and to.span.start() == from.span.start())
      .map(to => (from.place, to.place))
  })
}

fn stayed(was: Piece, now: Piece) -> Went {
  places_in(was).filter(place => now.doll_at(place) is not none).map(place => (place, place))
}

// A doll who's given another paint has other dolls inside her, and so do her echoes.
fn stayed_outside(was: Piece, now: Piece, place: Place) -> Went {
  if tree_at(was, place).paint == now.doll_at(Place { ..place, repeat: 0 })?.paint {
    return stayed(was, now)
  }

  echoes = echoes_of(all_in(trees_of(was)), place)
  stayed(was, now).filter(((from, _)) => not echoes.any(it => it != from and is_within(from, it)))
}

test "every change takes each doll where the plain model has her, and Undo brings her back" (
  seed: u32,
  spot: u32,
  change: Change,
) {
  set_time_limit(2m)
  was = random_piece(seed)
  move = Move { place: some_place(was, spot), change }
  if change is :add_family and was.families.size == 3 { return }
  if change is :remove_family and was.families.size == 1 { return }
  now = changes.apply(was, move.place, change) catch _ { return }
  went = went_by(was, now, move.place, change)
  (forward, back) = (Map.of(went, it => it), Map.of(went, it => (it.1, it.0)))
  for from in places_in(was) {
    expect if_in(now, move.destination(was, from)) == forward.get(from)
  }

  for to in places_in(now) { expect if_in(was, move.origin(was, to)) == back.get(to) }
}

fn if_in(piece: Piece, place: Place?) -> Place? {
  if piece.doll_at(try place) is none { none } else { place }
}

fn is_drawn(doll: Timed, window: Span) -> Bool {
  window.overlaps(doll.span) and not is_around_view(doll, window)
}

// Presses what's asked, if it's there to be pressed.
fn press(tab: BrowserTab, button: Str) -> Bool {
  is_offered = tab.count(button) == 1 and tab.is_enabled(button)
  if is_offered { tab.click(button) }
  is_offered
}

// Chooses one of the dolls that are drawn in `window`.
fn choose_any(tab: BrowserTab, piece: Piece, window: Span, edit dice: random.Rng) -> Timed {
  drawn = dolls_in(piece).filter(doll => is_drawn(doll, window))
  doll = drawn[dice.below(drawn.size)]
  tab.press_in(css(".doll[aria-label='{words.place_name(doll.place)}']"), "enter")
  doll
}

fn expect_look_at(tab: BrowserTab, subject: Place?) {
  dolls = dolls_in(piece_of(saved_in(tab)))
  chosen =
    dolls.first_where(it => words.place_name(it.place) == chosen_in(tab)) else panic("nobody")
  if dolls.first_where(it => it.place == subject) is some(her) and is_drawn(chosen, her.span) {
    expect in_view(tab) == "From {her.span.start().text()} to {her.span.end().text()}"
  } else {
    expect in_view(tab).starts_with("A loop of")
  }
}

test "through any changes, switches, Undo and Redo, a close look is on its own doll or has ended" {
  set_time_limit(3m)
  var dice = random.new(u32(each(0..16)))
  tab = open_tab("/")
  tab.store(:unsent, "piece", "\"{first_piece}\"")
  var done = List<Went>(), undone = List<Went>()
  for _ in 0..14 {
    was = piece_of(saved_in(tab))
    tab.press("a")
    subject = choose_any(tab, was, Span { from: 0, to: was.loop_bars() }, edit dice)
    if dice.below(3) == 0 { tab.press("c") }
    is_looking = press(tab, "Look closer")
    place = choose_any(tab, was, subject.span, edit dice).place
    var went = stayed(was, was), is_new_step = true
    match dice.below(16) {
      0..=3 if done.pop() is some(step) => {
        tab.click("Undo")
        (went, is_new_step) = (step.map(((from, to)) => (to, from)), false)
        undone.push(step)
      }
      0..=6 if undone.pop() is some(step) => {
        tab.click("Redo")
        (went, is_new_step) = (step, false)
        done.push(step)
      }
      7 => {
        pick(tab, [Example.hemiola, Example.canon][dice.below(2)].title)
        went = []
      }
      8 if saved_in(tab) != first_piece => {
        tab.store(:unsent, "piece", "\"{first_piece}\"")
        (went, is_new_step, done, undone) = ([], false, [], [])
      }
      9 | 10 => if press(tab, "Paste") {
        went = stayed_outside(was, piece_of(saved_in(tab)), place)
      }
      else => {
        removing = ("Remove {wood_of(place.family).title}", Change.remove_family)
        (button, change) = buttons.get(dice.below(buttons.size + 3)) else removing
        if press(tab, button) { went = went_by(was, piece_of(saved_in(tab)), place, change) }
      }
    }

    if is_new_step and piece_of(saved_in(tab)) != was {
      done.push(went)
      undone.clear()
    }

    expect_look_at(tab, went.first_where(it => is_looking and it.0 == subject.place)?.1)
  }
}
