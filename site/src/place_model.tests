// A slow, plain account of where each doll goes in a change. It lists every doll before and after,
// and calls none of following.stet.
import ./changes { Change }
import ./piece { Piece, Place }
import ./timeline { Timed, unfold }
import ./tree_model { all_in, echoes_of, is_within, tree_at, trees_of }

// Where each doll stood and where she stands now, for those who are in both pieces.
pub type Went = List<(Place, Place)>

pub fn places_in(piece: Piece) -> List<Place> { all_in(trees_of(piece)).map(it => it.0) }

pub fn dolls_in(piece: Piece) -> List<Timed> { with_insides(unfold(piece)) }

fn with_insides(dolls: [Timed]) -> List<Timed> {
  dolls.flat_map(doll => [doll] + with_insides(doll.inside))
}

pub fn went_by(was: Piece, now: Piece, place: Place, change: Change) -> Went {
  if change.is_rearrangement() {
    after = tree_model.changed(was, place, change) catch _ { return stayed(was, now) }
    return after.filter_map(((to, tree)) => tree.from.map(from => (from, to)))
  }

  if was == now { return stayed(was, now) }
  match change {
    :enclose(_) => at_same_times(was, now, (from, to) => {
      to.family == from.family
        and to.path == if from.family == place.family { [0] + from.path } else { from.path }
    })
    :remove_family => {
      shelves = List.filled_by(was.families.size, i => i).filter(it => it != place.family)
      at_same_times(
        was,
        now,
        (from, to) => shelves[to.family] == from.family and to.path == from.path,
      )
    }
    :repaint(_) => stayed_outside(was, now, place)
    else => stayed(was, now)
  }
}

fn at_same_times(was: Piece, now: Piece, fits: fn(Place, Place) -> Bool) -> Went {
  after = dolls_in(now)
  dolls_in(was).flat_map(from => {
    after
      .filter(to => fits(from.place, to.place) and to.span.start() == from.span.start())
      .map(to => (from.place, to.place))
  })
}

pub fn stayed(was: Piece, now: Piece) -> Went {
  places_in(was).filter(place => now.doll_at(place) is not none).map(place => (place, place))
}

// A doll who's given another paint has other dolls inside her, and so do her echoes.
pub fn stayed_outside(was: Piece, now: Piece, place: Place) -> Went {
  if tree_at(was, place).paint == now.doll_at(Place { ..place, repeat: 0 })?.paint {
    return stayed(was, now)
  }

  echoes = echoes_of(all_in(trees_of(was)), place)
  stayed(was, now).filter(((from, _)) => not echoes.any(it => it != from and is_within(from, it)))
}
