import ./helpers { Edit, after, built_by, in_every_paint, random_piece }
import ./model
import ./notation

test "opening a bare doll gives her the first paint that's free" {
  expect after("o", [], :open(3)) == "A_A.ooo"
  expect after("B_B.o2o", [1], :open(7)) == "B_A.ooooooo_B.o2A"
}

test "opening a doll again keeps the dolls that still fit" {
  expect after("A_A.2oo-o", [], :open(5)) == "A_A.2oo-ooo"
  expect after("A_A.2ooB_B.oo", [], :open(2)) == "A_A.2oo"
}

test "a change inside one doll is made inside all that are painted alike" {
  expect after("AB_A.B2B_B.ooo", [1, 2], :toggle_silence) == "AB_A.B2B_B.oo-o"
  expect after("AB_A.B2B_B.ooo", [0], :set_girth(4), family: 1) == "AB_A.B2B_B.4ooo"
}

test "dolls that are painted alike don't share their own girth or silence" {
  expect after("A_A.BB_B.oo", [1], :toggle_silence) == "A_A.B-B_B.oo"
  expect after("A_A.BB_B.oo", [0], :set_girth(2)) == "A_A.2BB_B.oo"
}

test "a doll is repainted, closed or given a paint of her own" {
  expect after("A_A.Bo_B.2oo", [1], :repaint(1)) == "A_A.BB_B.2oo"
  expect after("A_A.Bo_B.2oo", [0], :repaint(none)) == "A_A.oo"
  expect after("A_A.BB_B.2oo", [1], :give_own_paint) == "A_A.BC_B.2oo_C.2oo"
}

test "a change leaves the rest of a doll alone" {
  expect after("A_A.3-oB_B.oo", [0], :open(2)) == "A_A.3-CB_B.oo_C.oo"
  expect after("A_A.3-oB_B.oo", [0], :repaint(1)) == "A_A.3-BB_B.oo"
  expect after("A_A.3-BB_B.oo", [0], :repaint(none)) == "A_A.3-oB_B.oo"
  expect after("A_A.3-BB_B.oo", [0], :give_own_paint) == "A_A.3-CB_B.oo_C.oo"
  expect after("A_A.3-BB_B.oo", [0], :set_girth(5)) == "A_A.5-BB_B.oo"
  expect after("A_A.3-BB_B.oo", [0], :toggle_silence) == "A_A.3BB_B.oo"
}

test "a silent doll that's enclosed stays silent, and her new sisters knock" {
  expect after("3-A_A.oo", [], :enclose(3)) == "9B_A.oo_B.-Aoo"
}

test "a doll can't take the paint of one around her, even by way of another family" {
  expect after("A_A.oB_B.oo", [1, 0], :repaint(each(0, 1))) fails Refusal.contains_itself
  expect after("AB_A.oo_B.Ao", [0], :repaint(1)) fails Refusal.contains_itself
}

test "a doll can't take a paint that has no insides" {
  expect after("o", [], :repaint(2)) fails Refusal.unknown_paint
}

test "enclosing a family leaves its old doll the time that she had" {
  expect after("A_A.ooo", [2], :enclose(2)) == "2B_A.ooo_B.Ao"
  expect after("o3o", [], :enclose(3), family: 1) == "o9A_A.ooo"
  expect after("5o", [], :enclose(2)) fails Refusal.too_long
}

test "families are added and removed" {
  expect after("A_A.oo", [], :add_family) == "Ao_A.oo"
  expect after("AB2o_A.oo_B.ooo", [], :remove_family, family: 1) == "A2o_A.oo"
}

test "the paints run out after 24" {
  text = in_every_paint()
  expect after(text, [3], :open(2)) fails Refusal.out_of_paint
  expect after(text, [], :open(5)).starts_with("A_A.BCDoo_")
}

test "whatever can be built can be saved and read back" (edits: List<Edit>) {
  piece = built_by(edits)
  expect notation.parse(notation.write(piece)) == piece
}

// Goes as far in as `turns` lead.
fn place_in(piece: Piece, family: u8, turns: [u8]) -> Place {
  var place = Place { family: family % piece.families.size }
  for turn in turns {
    inside = piece.box.inside(standing_at(piece, place))
    if not inside.is_empty() { place = place.child(turn % inside.size) }
  }

  place
}

fn standing_at(piece: Piece, place: Place) -> Doll {
  piece.doll_at(place) else panic("no doll stands there")
}

test "a change does what it says to the chosen doll" (
  seed: u32,
  family: u8,
  turns: List<u8>,
  change: Change,
) {
  if change is :add_family | :remove_family | :enclose(_) or change.is_rearrangement() { return }
  piece = random_piece(seed)
  place = place_in(piece, family, turns)
  changed = apply(piece, place, change) catch _ { return }
  (was, now) = (standing_at(piece, place), standing_at(changed, place))
  (held, holds) = (piece.box.inside(was), changed.box.inside(now))
  expect now.girth == if change is :set_girth(girth) { girth } else { was.girth }
  expect (now.is_silent != was.is_silent) == (change is :toggle_silence)
  match change {
    :open(count) => expect holds == (held + [Doll {}; 7])[..count]
    :repaint(paint) => expect now.paint == paint and holds == piece.box.inside(Doll { paint })
    :give_own_paint => expect holds == held and piece.box.inside(now).is_empty()
    else => expect holds == held and now.paint == was.paint
  }
}

// The claims on `apply` would all hold if it refused everything.
test "a change that adds no doll is never refused" (
  seed: u32,
  family: u8,
  turns: List<u8>,
  girth: Girth,
) {
  piece = random_piece(seed)
  place = place_in(piece, family, turns)
  var harmless: List<Change> = [:toggle_silence, :repaint(none), :give_own_paint]
  if not place.path.is_empty() { harmless.push(:set_girth(girth)) }
  if standing_at(piece, place).paint is not none { harmless.push(:open(2)) }
  if piece.families.size > 1 { harmless.push(:remove_family) }
  for change in harmless { expect refusal_of(piece, place, change) is none }
}

test "what's enclosed knocks at the times that it did" (seed: u32, count: Count) {
  piece = random_piece(seed)
  enclosed = apply(piece, Place { family: 0 }, :enclose(count)) catch _ { return }
  was = first_round(piece)
  now = first_round(enclosed).filter(hit => hit.place.path[0] == 0)
  expect now.size == was.size
  for i, hit in now { expect hit.coincides_with(was[i]) }
}

fn first_round(piece: Piece) -> List<model.PlainHit> {
  model.hits(piece).filter(hit => hit.place.family == 0 and hit.place.repeat == 0)
}
