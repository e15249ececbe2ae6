// Where each doll of a piece goes when one of them is rearranged or turned backwards.
import ./backwards { reads_both_ways }
import ./changes { Change }
import ./doll { Doll, Paint }
import ./piece { Piece, Place }
import ./rearranging { Rearrangement, is_offered, row_of }

// A change to the doll at `place`. Its methods take the piece as it was before.
pub data Move { place: Place, change: Change }

// Where the doll that stood at `from` stands afterward, unless she's gone.
pub fn Move.destination(self, piece: Piece, from: Place) -> Place? {
  path = match @change {
    :rearrange(how) if is_offered(piece, @place, how) =>
      try rearranged_path(piece, @place, how, from)
    :backwards => turned_path(piece, @place, from)
    else => from.path
  }

  Place { ..from, path }
}

// Where the doll that stands at `to` afterward stood before, unless she's new.
pub fn Move.origin(self, piece: Piece, to: Place) -> Place? {
  var waiting: List<Place> = [Place { ..to, path: [] }]
  while waiting.pop() is some(from) {
    doll = piece.doll_at(from) else continue
    reached = @destination(piece, from)
    if reached == to { return from }

    // She came from inside a doll that's still around her, or from one that's gone.
    if reached is some(outer) and not to.path.starts_with(outer.path) { continue }
    for position in 0..piece.box.inside(doll).size { waiting.push(from.child(position)) }
  }

  none
}

// No doll contains itself, so the way in to a doll passes through her row or its echo once at most.
fn rearranged_path(piece: Piece, place: Place, how: Rearrangement, from: Place) -> List<Int>? {
  row = try row_of(piece, place)
  depth = paints_around(piece, from).find(row.paint) else return from.path
  (at, position, deeper) = (row.at, from.path[depth], from.path[depth + 1..])
  from.path[..depth] + match how {
    :earlier => [swapped(position, at - 1)] + deeper
    :later => [swapped(position, at)] + deeper
    :start_here => [(position - at).floor_mod(row.dolls.size)] + deeper
    _ if position < at => [position] + deeper
    :twin => [if position == at { at } else { position + 1 }] + deeper
    :take_out if position == at => return none
    :take_out => [position - 1] + deeper
    :group(count) if position < at + count => [at, position - at] + deeper
    :group(count) => [position - count + 1] + deeper
    :ungroup if position == at => [at + try deeper.first()] + deeper[1..]
    :ungroup => [position + piece.box.inside(row.dolls[at]).size - 1] + deeper
  }
}

fn swapped(position: Int, first: Int) -> Int {
  if position == first { first + 1 } else if position == first + 1 { first } else { position }
}

// Inside her or an echo of her, each row is reversed unless its paint is left alone.
fn turned_path(piece: Piece, place: Place, from: Place) -> List<Int> {
  row = row_of(piece, place)
  var is_inside = row is none and from.family == place.family, path = List<Int>()
  for depth, paint in paints_around(piece, from) {
    (parent, position) = (Doll { paint }, from.path[depth])
    is_reversed = is_inside and not reads_both_ways(piece.box, parent)
    path.push(if is_reversed { piece.box.inside(parent).size - 1 - position } else { position })
    if row?.paint == paint and row?.at == position { is_inside = true }
  }

  path
}

// The paint of each doll that she's in, from the outermost inward.
fn paints_around(piece: Piece, place: Place) -> List<Paint> {
  (some(parent), some(row)) = (place.parent(), row_of(piece, place)) else return []
  paints_around(piece, parent) + [row.paint]
}
