// The paints that the chosen doll can be given.
import ./changes { refusal_of }
import ./doll { Paint }
import ./editing
import ./palette { is_dotted, paint_color, paint_name, wood_of }
import ./studio

pub view PaintPots() {
  is_bare = studio.chosen_doll.paint is none

  <div>
    <button
      class="plain pot bare"
      aria-label="Bare wood"
      data-tip="Bare wood, which closes her"
      aria-pressed={is_bare}
      style.color={wood_of(studio.chosen.family).hex}
      on.click={editing.make(:repaint(none))}
    ></button>
    for paint in studio.piece.box.insides.keys().sorted() { <Pot paint={paint}/> }
    if not is_bare {
      <button
        class="small"
        data-tip="She keeps a copy of her insides, to change by itself"
        on.click={editing.make(:give_own_paint)}
      >
        "Fresh paint"
      </button>
    }
  </div>
}

// A pot that can't be used is crossed out. It can still be pressed, to hear why.
view Pot(paint: Paint) {
  live refusal = refusal_of(studio.piece, studio.chosen, :repaint(paint))

  <button
    class="plain pot"
    class.dotted={is_dotted(paint)}
    class.refused={@refusal is not none}
    aria-label="Paint {paint_name(paint)}"
    data-tip={
      if @refusal is some(refusal) { "{refusal.reason}" } else { "Paint her {paint_name(paint)}" }
    }
    aria-pressed={studio.chosen_doll.paint == paint}
    style.color={paint_color(paint)}
    on.click={editing.make(:repaint(paint))}
  ></button>
}
