// Works out how large each doll is drawn, and where she stands. A doll that lasts longer is larger.
import ./doll { Doll }
import ./frame { Frame }
import ./piece { Place }
import ./span { Span }
import ./timeline { Timed }

const largest_scale = 10.0

// `left` and `right` bound the doll's time. An open doll is that wide, and holds her dolls in a
// belly with walls of thickness `wall`. A bare one stands at the left, where she knocks.
pub data Figure {
  place: Place,
  doll: Doll,
  is_hushed: Bool,
  left: F64,
  right: F64,
  floor: F64,
  width: F64 = 0.0,
  height: F64 = 0.0,
  belly_height: F64 = 0.0,
  head_radius: F64 = 0.0,
  wall: F64 = 0.0,
}

// Returns the figures from back to front. Each family is as large as its shelf has room for.
pub fn lay_out(dolls: [Timed], frame: Frame) -> List<Figure> {
  var figures = List<Figure>()
  for family in 0..frame.shelves {
    tallest =
      lay_out_family(dolls, family, frame, 1.0).map(figure => figure.height).max() else continue
    scale = min(largest_scale, frame.room_above_shelf() / tallest)
    figures.append(lay_out_family(dolls, family, frame, scale))
  }

  figures
}

fn lay_out_family(dolls: [Timed], family: Int, frame: Frame, scale: F64) -> List<Figure> {
  var shelf = Shelf { frame, scale }
  for timed in dolls {
    if timed.place.family == family { shelf.add_outermost(timed) }
  }

  shelf.figures
}

type Shelf { frame: Frame, scale: F64, figures: List<Figure> = [] }

// In a close look, the dolls around the one that fills the view are left out, to give her room.
pub fn is_around_view(timed: Timed, window: Span) -> Bool {
  timed.inside.any(inner => inner.span.covers(window))
}

pub fn is_drawn(timed: Timed, window: Span) -> Bool {
  window.overlaps(timed.span) and not is_around_view(timed, window)
}

fn Shelf.add_outermost(edit self, timed: Timed) {
  if not @frame.window.overlaps(timed.span) { return }
  if is_around_view(timed, @frame.window) {
    for inner in timed.inside { @add_outermost(inner) }
  } else {
    (left, right) = @edges(timed)
    _ = @add(timed, left, right, @frame.shelf_y(timed.place.family))
  }
}

fn Shelf.edges(self, timed: Timed) -> (F64, F64) {
  (@frame.x(timed.span.start()), @frame.x(timed.span.end()))
}

// Adds a doll and those inside her, and returns her height.
fn Shelf.add(edit self, timed: Timed, left: F64, right: F64, floor: F64) -> F64 {
  var figure = Figure {
    place: timed.place,
    doll: timed.doll,
    is_hushed: timed.is_hushed,
    left,
    right,
    floor,
  }

  room = max(right - left, 0.0)
  size = @scale * room.sqrt()
  position = @figures.size
  if timed.inside.is_empty() {
    figure.width = min(size * (0.9 + 0.1 * F64(timed.doll.girth)), room * 0.94)
    figure.height = min(size * 1.6, figure.width * 3.0)
  } else {
    figure.width = room
    figure.wall = min(min(size * 0.06, 8.0), room * 0.04)
    figure.head_radius = min(size * 0.27, room * 0.3)
    figure.belly_height = @add_insides(timed, figure) + 3.0 * figure.wall
    figure.height = figure.belly_height + 2.3 * figure.head_radius
  }

  @figures.insert(position, figure)
  figure.height
}

// Squeezes the inner dolls evenly to fit between the walls, and returns the tallest one's height.
fn Shelf.add_insides(edit self, timed: Timed, outer: Figure) -> F64 {
  (from, to) = @edges(timed)
  inset = 1.6 * outer.wall
  squeeze = if from < to { (outer.width - 2.0 * inset) / (to - from) } else { 0.0 }
  var tallest = 0.0
  for inner in timed.inside {
    (start, end) = @edges(inner)
    if end < 0.0 or start > @frame.width { continue }
    left = outer.left + inset + (start - from) * squeeze
    right = outer.left + inset + (end - from) * squeeze
    tallest = max(tallest, @add(inner, left, right, outer.floor - outer.wall))
  }

  tallest
}
