// A close look, which stretches one doll's time across the whole stage.
import icons { Icon }
import ./layout { is_around_view }
import ./piece { Place }
import ./span { Span }
import ./studio
import ./timeline { Timed, timed_at }
import ./words

pub var subject: Place? = none

live close_span = if @subject is some(place) {
  timed_at(studio.score.dolls, place)?.span
} else {
  none
}

// The time that's in view.
pub live window = @close_span else Span { from: 0, to: studio.score.loop_bars }

live can_look_closer = studio.chosen_timed.span.length().is_before(@window.length())

live is_choice_in_sight =
  @window.overlaps(studio.chosen_timed.span) and not is_around_view(studio.chosen_timed, @window)

// A close look ends if its doll has gone, or if the chosen one isn't drawn in it.
task lose_subject {
  run while @subject is not none and (@close_span is none or not @is_choice_in_sight)

  show_all()
}

pub fn look_closer() {
  if @can_look_closer { @subject = studio.chosen }
}

// Keeps the close look on the same doll, given where each doll has gone.
pub fn follow(destination: fn(Place) -> Place?) {
  if @subject is some(place) { @subject = destination(place) }
}

// If the chosen doll isn't drawn, this chooses the first one on her shelf who is.
pub fn choose_in_sight() {
  if @is_choice_in_sight { return }
  family = studio.chosen.family
  studio.choose(first_drawn(studio.score.dolls.filter(it => it.place.family == family), @window))
}

fn first_drawn(dolls: [Timed], span: Span) -> Place {
  first = dolls.first_where(it => span.overlaps(it.span)) else panic("a family fills the loop")
  if is_around_view(first, span) { first_drawn(first.inside, span) } else { first.place }
}

pub fn go_back_to(earlier: Place?) { @subject = earlier }

pub fn show_all() { @subject = none }

pub view Lens() {
  <div class="row">
    <span id="in-view" class="muted">
      if @subject is none {
        "A loop of {words.bars(@window.length())}"
      } else {
        "From {@window.start().text()} to {@window.end().text()}"
      }
    </span>
    if @subject is not none {
      <button class="small" on.click={show_all()}><Icon name={icons.zoom_out}/>"Show all"</button>
    }
    <button class="small" disabled={not @can_look_closer} on.click={look_closer()}>
      <Icon name={icons.zoom_in}/>"Look closer"
    </button>
  </div>
}
