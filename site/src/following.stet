// Where each doll of a piece goes, from one step of its history to the next.
import ./backwards { reads_both_ways }
import ./changes { Change }
import ./doll { Doll, Paint }
import ./piece { Piece, Place }
import ./rearranging { Rearrangement, is_offered, row_of }

// How a piece led to the next. Its dolls stay `in_place` under a drag or a new tempo, and a
// `switch` to another piece leaves none of them.
pub type Step = move(Move) | in_place | switch

pub fn Step.destination(self, piece: Piece, from: Place) -> Place? {
  match self {
    :move(move) => move.destination(piece, from)
    :in_place => from
    :switch => none
  }
}

pub fn Step.origin(self, piece: Piece, to: Place) -> Place? {
  match self {
    :move(move) => move.origin(piece, to)
    :in_place => to
    :switch => none
  }
}

// A change to the doll at `place`. Its methods take the piece as it was before.
pub data Move { place: Place, change: Change }

// Where the doll that stood at `from` stands afterward. If she's gone, it's none or an empty place.
// Every change is listed, so that a new one has to say what becomes of the dolls.
pub fn Move.destination(self, piece: Piece, from: Place) -> Place? {
  match @change {
    :rearrange(how) if is_offered(piece, @place, how) => Place {
      ..from,
      path: try rearranged_path(piece, @place, how, from),
    }
    :backwards => Place { ..from, path: turned_path(piece, @place, from) }
    :repaint(paint) if piece.doll_at(@place)?.paint != paint and is_in_her(piece, @place, from) =>
      none

    // She keeps her time, so the rounds that the new bare dolls fill are gone.
    :enclose(count) if from.family == @place.family and from.repeat % count != 0 => none
    :enclose(count) if from.family == @place.family => Place {
      ..from,
      repeat: from.repeat / count,
      path: [0] + from.path,
    }
    :remove_family if from.family == @place.family => none
    :remove_family if from.family > @place.family => Place { ..from, family: from.family - 1 }
    :rearrange(_) | :repaint(_) | :enclose(_) | :remove_family => from
    :open(_) | :set_girth(_) | :toggle_silence | :give_own_paint | :add_family => from
  }
}

// Where the doll that stands at `to` afterward stood before. If she's new, it's none or an empty
// place.
pub fn Move.origin(self, piece: Piece, to: Place) -> Place? {
  if @change is :enclose(count) and to.family == @place.family {
    if to.path.first() != 0 { return none }
    return Place { ..to, repeat: to.repeat * count, path: to.path[1..] }
  }

  if @change is :remove_family and to.family >= @place.family {
    return Place { ..to, family: to.family + 1 }
  }

  var waiting: List<Place> = [Place { ..to, path: [] }]
  while waiting.pop() is some(from) {
    doll = piece.doll_at(from) else continue
    reached = @destination(piece, from)
    if reached == to { return from }

    // She came from inside a doll that's still around her, or from one that's gone.
    if reached is some(outer) and not to.path.starts_with(outer.path) { continue }
    for position in 0..piece.box.inside(doll).size { waiting.push(from.child(position)) }
  }

  none
}

// No doll contains itself, so the way in to a doll passes through her row or its echo once at most.
fn rearranged_path(piece: Piece, place: Place, how: Rearrangement, from: Place) -> List<Int>? {
  row = try row_of(piece, place)
  depth = paints_around(piece, from).find(row.paint) else return from.path
  (at, position, deeper) = (row.at, from.path[depth], from.path[depth + 1..])
  from.path[..depth] + match how {
    :earlier => [swapped(position, at - 1)] + deeper
    :later => [swapped(position, at)] + deeper
    :start_here => [(position - at).floor_mod(row.dolls.size)] + deeper
    _ if position < at => [position] + deeper
    :twin => [if position == at { at } else { position + 1 }] + deeper
    :take_out if position == at => return none
    :take_out => [position - 1] + deeper
    :group(count) if position < at + count => [at, position - at] + deeper
    :group(count) => [position - count + 1] + deeper
    :ungroup if position == at => [at + try deeper.first()] + deeper[1..]
    :ungroup => [position + piece.box.inside(row.dolls[at]).size - 1] + deeper
  }
}

fn swapped(position: Int, first: Int) -> Int {
  if position == first { first + 1 } else if position == first + 1 { first } else { position }
}

// Inside her or an echo of her, each row is reversed unless its paint is left alone.
fn turned_path(piece: Piece, place: Place, from: Place) -> List<Int> {
  row = row_of(piece, place)
  var is_inside = row is none and from.family == place.family, path = List<Int>()
  for depth, paint in paints_around(piece, from) {
    (parent, position) = (Doll { paint }, from.path[depth])
    is_reversed = is_inside and not reads_both_ways(piece.box, parent)
    path.push(if is_reversed { piece.box.inside(parent).size - 1 - position } else { position })
    if row?.paint == paint and row?.at == position { is_inside = true }
  }

  path
}

// Whether `from` is inside the doll at `place`, or inside an echo of her.
fn is_in_her(piece: Piece, place: Place, from: Place) -> Bool {
  row = row_of(piece, place) else return from.family == place.family and not from.path.is_empty()
  depth = paints_around(piece, from).find(row.paint) else return false
  from.path[depth] == row.at and depth + 1 < from.path.size
}

// The paint of each doll that she's in, from the outermost inward.
fn paints_around(piece: Piece, place: Place) -> List<Paint> {
  (some(parent), some(row)) = (place.parent(), row_of(piece, place)) else return []
  paints_around(piece, parent) + [row.paint]
}
