import ./helpers { random_piece, rearrangements }
import ./place_model { places_in, went_by }
import ./tree_model { some_place }

test "every change takes each doll where the plain model has her, and Undo brings her back" (
  seed: u32,
  spot: u32,
  change: Change,
) {
  set_time_limit(2m)
  was = random_piece(seed)
  place = some_place(was, spot)
  if change is :add_family and was.families.size == 3 { return }
  if change is :remove_family and was.families.size == 1 { return }
  now = changes.apply(was, place, change) catch _ { return }
  went = went_by(was, now, place, change)
  (forward, back) = (Map.of(went, it => it), Map.of(went, it => (it.1, it.0)))
  step = step_of(was, place, change)
  for from in places_in(was) {
    expect if_in(now, step.destination(was, from)) == forward.get(from)
  }

  for to in places_in(now) {
    expect if_in(was, step.opposite().destination(now, to)) == back.get(to)
  }
}

fn if_in(piece: Piece, place: Place?) -> Place? {
  if piece.doll_at(try place) is none { none } else { place }
}

test "each rearrangement takes each doll where the tree model has her, and no other anywhere" (
  seed: u32,
  spot: u32,
) {
  set_time_limit(2m)
  piece = random_piece(seed)
  place = some_place(piece, spot)
  for change in rearrangements.map(how => Change.rearrange(how)) + [Change.backwards] {
    expected = tree_model.changed(piece, place, change) catch _ { continue }
    (step, now) = (step_of(piece, place, change), changes.apply(piece, place, change))
    var went = Map<Place, Place>()
    for (to, tree) in expected {
      expect step.opposite().destination(now, to) == tree.from
      if tree.from is some(from) { went[from] = to }
    }

    for from in places_in(piece) { expect step.destination(piece, from) == went.get(from) }
  }
}
