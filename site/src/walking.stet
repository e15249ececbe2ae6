// Where the arrow keys lead.
import ./piece { Piece, Place }

pub type Direction = earlier | later | outward | inward

// Out of an outermost doll is the shelf above, and into a bare doll is the shelf below.
pub fn walk(piece: Piece, from: Place, direction: Direction) -> Place {
  next = match direction {
    :earlier => beside(piece, from, -1)
    :later => beside(piece, from, 1)
    :outward => first_with_doll(piece, [from.parent() else Place { family: from.family - 1 }])
    :inward => first_with_doll(piece, [from.child(0), Place { family: from.family + 1 }])
  }

  next else from
}

fn first_with_doll(piece: Piece, places: [Place]) -> Place? {
  places.first_where(place => piece.doll_at(place) is not none)
}

// Past the last of some sisters is their parent's neighbor.
fn beside(piece: Piece, from: Place, step: Int) -> Place? {
  parent =
    from.parent() else return first_with_doll(piece, [Place { ..from, repeat: from.repeat + step }])
  sister = parent.child(from.path[parent.path.size] + step)
  if piece.doll_at(sister) is none { beside(piece, parent, step) } else { sister }
}
