// Who's chosen next. A place that's given here may be empty, and then the nearest doll is chosen.
import ./changes { Change }
import ./following { Step }
import ./layout { is_around_view, is_drawn }
import ./piece { Piece, Place }
import ./rearranging { Rearrangement, is_offered, row_of }
import ./span { Span }
import ./timeline { Timed }

// She's chosen when the page opens, and in a piece that's picked from the menu.
pub const first_doll = Place { family: 0 }

// Each of these takes the piece as it is before the step.
pub fn after_change(piece: Piece, chosen: Place, change: Change) -> Place {
  match change {
    :add_family => Place { family: piece.families.size }
    :enclose(_) | :remove_family => Place { family: chosen.family }
    :rearrange(how) if is_offered(piece, chosen, how) => after_rearranging(piece, chosen, how)
    else => chosen
  }
}

fn after_rearranging(piece: Piece, chosen: Place, how: Rearrangement) -> Place {
  (some(parent), some(row)) = (chosen.parent(), row_of(piece, chosen)) else panic("she has sisters")
  parent.child(match how {
    :earlier => row.at - 1
    :later | :twin => row.at + 1
    :start_here => 0
    :take_out => min(row.at, row.dolls.size - 2)
    :group(_) | :ungroup => row.at
  })
}

// If she's a twin or a group that goes, the doll that she came from is chosen.
pub fn after_undo(piece: Piece, chosen: Place, undone: Step) -> Place {
  if undone.opposite().destination(piece, chosen) is some(origin) { return origin }
  if undone is :shuffle(place, _) { place } else { chosen }
}

pub fn after_redo(piece: Piece, chosen: Place, redone: Step) -> Place {
  redone.destination(piece, chosen) else chosen
}

// Once a family has gone, this keeps a close look going. If the chosen doll isn't drawn in it, the
// first one on her shelf who is drawn is chosen.
pub fn in_sight(dolls: [Timed], chosen: Timed, window: Span) -> Place {
  if is_drawn(chosen, window) { return chosen.place }
  first_drawn(dolls.filter(it => it.place.family == chosen.place.family), window)
}

fn first_drawn(dolls: [Timed], window: Span) -> Place {
  first = dolls.first_where(it => window.overlaps(it.span)) else panic("a family fills the loop")
  if is_around_view(first, window) { first_drawn(first.inside, window) } else { first.place }
}
