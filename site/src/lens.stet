// A close look, which stretches one doll's time across the whole stage.
import icons { Icon }
import ./layout { is_drawn }
import ./span { Span }
import ./studio
import ./words

// The time that's in view.
pub live window = studio.subject_span else Span { from: 0, to: studio.score.loop_bars }

live can_look_closer = studio.chosen_timed.span.length().is_before(@window.length())

// A close look ends if its doll has gone, or if the chosen one isn't drawn in it.
task lose_subject {
  run while studio.subject is not none
    and (studio.subject_span is none or not is_drawn(studio.chosen_timed, @window))

  show_all()
}

pub fn look_closer() {
  if @can_look_closer { studio.look_at(studio.chosen) }
}

pub fn show_all() { studio.look_at(none) }

pub view Lens() {
  <div class="row">
    <span id="in-view" class="muted">
      if studio.subject is none {
        "A loop of {words.bars(@window.length())}"
      } else {
        "From {@window.start().text()} to {@window.end().text()}"
      }
    </span>
    if studio.subject is not none {
      <button class="small" on.click={show_all()}><Icon name={icons.zoom_out}/>"Show all"</button>
    }
    <button class="small" disabled={not @can_look_closer} on.click={look_closer()}>
      <Icon name={icons.zoom_in}/>"Look closer"
    </button>
  </div>
}
