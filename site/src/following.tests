// Rearranging on generated pieces: against the plain model, and against the rules that must hold.
import ./changes { apply }
import ./helpers { random_piece }
import ./model { PlainHit }
import ./rearranging { choice_after, is_offered }
import ./tree_model { all_in, echoes_of, expect_same_dolls, is_within, some_place, trees_of }

const all_ways: List<Rearrangement> = [
  :earlier, :later, :start_here, :twin, :take_out, :ungroup,
  :group(2), :group(3), :group(4), :group(5), :group(6), :group(7),
]

fn expect_as_modeled(piece: Piece, move: Move) {
  expected = tree_model.changed(piece, move.place, move.change) catch refusal {
    expect changes.refusal_of(piece, move.place, move.change) == refusal
    return
  }

  expect_same_dolls(expected, all_in(trees_of(apply(piece, move.place, move.change))))
  var went = Map<Place, Place>()
  for (place, tree) in expected {
    expect move.origin(piece, place) == tree.from
    if tree.from is some(from) { went[from] = place }
  }

  for (from, _) in all_in(trees_of(piece)) {
    expect move.destination(piece, from) == went.get(from)
  }
}

test "each rearrangement, its refusals and where each doll goes are as the model has them" (
  seed: u32,
  spot: u32,
) {
  set_time_limit(2m)
  piece = random_piece(seed)
  place = some_place(piece, spot)
  for how in all_ways {
    expect_as_modeled(piece, Move { place, change: :rearrange(how) })
  }

  expect_as_modeled(piece, Move { place, change: :backwards })
}

test "a doll who's moved stays chosen" (seed: u32, spot: u32) {
  piece = random_piece(seed)
  place = some_place(piece, spot)
  for how in all_ways[..3] {
    move = Move { place, change: :rearrange(how) }
    expect move.destination(piece, place) == choice_after(piece, place, how)
  }
}

fn expect_same_hits(was: [PlainHit], now: [PlainHit]) {
  expect now.size == was.size
  for i, hit in now {
    expect hit.place.family == was[i].place.family and hit.coincides_with(was[i])
    expect hit.length * was[i].scale == was[i].length * hit.scale
  }
}

test "grouping and ungrouping never add, lose or move a hit" (seed: u32, spot: u32) {
  piece = random_piece(seed)
  place = some_place(piece, spot)
  hits = model.hits(piece)
  for how in all_ways.filter(how => how is :group(_) | :ungroup and is_offered(piece, place, how)) {
    regrouped = apply(piece, place, :rearrange(how)) catch _ { continue }
    expect_same_hits(hits, model.hits(regrouped))

    // What has just been grouped can always be ungrouped.
    if how is :group(_) {
      expect_same_hits(hits, model.hits(apply(regrouped, place, :rearrange(:ungroup))))
    }
  }
}

test "Backwards changes no hit outside her and her echoes, and twice changes none" (
  seed: u32,
  spot: u32,
) {
  piece = random_piece(seed)
  place = some_place(piece, spot)
  echoes = echoes_of(all_in(trees_of(piece)), place)
  once = apply(piece, place, :backwards)
  expect hits_outside(once, echoes) == hits_outside(piece, echoes)
  expect model.hits(apply(once, place, :backwards)) == model.hits(piece)
}

fn hits_outside(piece: Piece, dolls: [Place]) -> List<PlainHit> {
  model.hits(piece).filter(hit => not dolls.any(doll => is_within(hit.place, doll)))
}
