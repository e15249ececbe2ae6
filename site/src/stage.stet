// The shelves, and the dolls that stand on them.
import viewport
import ./doll_art { DollArt }
import ./dragging { Press }
import ./frame { Frame, shelf_thickness }
import ./layout { Figure, lay_out }
import ./marks { Marks, TooFastTogether }
import ./palette { wood_of }
import ./piece { Place }
import ./player
import ./lens
import ./ruler { Ruler }
import ./studio
import ./touching
import ./words

// A unit of the drawing is about a pixel, given the room that style.css leaves for the stage.
fn stage_size(window_width: Int, window_height: Int, shelves: Int) -> (Int, Int) {
  if window_width < 900 { return (max(window_width - 24, 280), 100 + 90 * shelves) }
  (window_width - 368, max(window_height - 176, 380))
}

pub view Stage() {
  live shelves = studio.piece.families.size
  live size = stage_size(viewport.width, viewport.height, @shelves)
  live frame = Frame {
    width: F64(@size.0),
    height: F64(@size.1),
    shelves: @shelves,
    window: lens.window,
    loop_bars: studio.score.loop_bars,
  }

  live figures = lay_out(studio.score.dolls, @frame)

  // With both a pointerdown and a pointermove, the stage follows a drag past its own edges.
  <svg
    id="stage"
    class.alone={@figures.size == 1}
    viewBox="0 0 {@frame.width} {@frame.height}"
    role="group"
    aria-label="The dolls"
    on.pointerdown={}
    on.pointermove={dragging.pull(event)}
    on.pointerup={dragging.finish()}
    on.pointercancel={dragging.restore_girth()}
  >
    for family in 0..@shelves { <Shelf frame={@frame} family={family}/> }
    <TooFastTogether score={studio.score} frame={@frame}/>
    <Ruler frame={@frame}/>
    for figure in @figures key words.place_name(figure.place) { <StandingDoll figure={figure}/> }
    for family in 0..@shelves { <ShelfName frame={@frame} family={family}/> }
    <Marks score={studio.score} frame={@frame}/>
    <Playhead frame={@frame}/>
  </svg>
}

view Playhead(frame: Frame) {
  if player.playhead is some(bars) {
    <rect id="playhead" x={frame.playhead_x(bars) - 1.0} width="2" height={frame.height}/>
  }
}

view Shelf(frame: Frame, family: Int) {
  <rect
    class="shelf"
    style.color={wood_of(family).hex}
    y={frame.shelf_y(family)}
    width={frame.width}
    height={shelf_thickness}
  />
}

// It's drawn over the dolls, since in a close look they reach into the margin.
view ShelfName(frame: Frame, family: Int) {
  wood = wood_of(family)

  <text class="name" style.color={wood.hex} x={frame.name_x()} y={frame.name_top(family) + 4.0}>
    {wood.title}
  </text>
}

view StandingDoll(figure: Figure) {
  live is_chosen = figure.place == studio.chosen

  <g
    class="doll"
    class.echo={studio.echoes.has(figure.place)}
    class.sounding={player.sounding.has(figure.place)}
    role="button"
    aria-label={words.place_name(figure.place)}
    aria-description={words.doll_kind(figure.doll)}
    aria-pressed={@is_chosen}
    tabindex={if @is_chosen { 0 } else { -1 }}
    on.pointerdown={press_doll(figure.place, event)}
    on.keydown.enter={studio.choose(figure.place)}
    on.click={studio.choose(figure.place)}
  >
    <DollArt figure={figure}/>
  </g>
}

fn press_doll(place: Place, event: PointerEvent) {
  if event.touch or event.pen { return touching.wait_with_doll(place) }
  if event.button != 0 { return }
  dragging.begin(Press { pointer: event.id, x: event.client_x, y: event.client_y, doll: place })
}
