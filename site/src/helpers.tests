import random
import ./changes { Change }
import ./doll { Count }
import ./notation
import ./piece { Piece, Place, max_families }
import ./rearranging { Rearrangement }
import ./timeline { Hit }

pub fn piece_of(text: Str) -> Piece { notation.parse(text) else panic("can't read {text}") }

// Where the tempo doesn't matter, a piece is written without it.
pub fn piece_of_dolls(text: Str) -> Piece { piece_of("2400_{text}") }

pub fn dolls_of(piece: Piece) -> Text { notation.write(piece).replace("2400_", "") }

// The dolls that a change leaves, both written without a tempo.
pub fn after(text: Str, path: [Int], change: Change, family: Int = 0) -> Text {
  dolls_of(changes.apply(piece_of_dolls(text), Place { family, path }, change))
}

pub fn hits_of_piece(text: Str) -> List<Hit> { timeline.hits_of(timeline.unfold(piece_of(text))) }

// Its last doll is eight deep, at the end of 180 bars. Within 1,500 dolls, a time's top can't get
// much larger than hers, which is too large for a float to hold exactly.
pub fn deep_and_late() -> Text {
  var text = "8000_9A5o4o"
  for i in 0..8 { text.add("_{letter(i)}.9o9o9o9o9o9o7{Char("BCDEFGHo"[i])}") }
  text
}

// It has all 24 paints, and no tempo. Oak 4 is bare.
pub fn in_every_paint() -> Text {
  var text = "A_A.BCDo_B.EFGHIJK_C.LMNOPQR_D.STUVWX"
  for name in "EFGHIJKLMNOPQRSTUVWX".chars { text.add("_{name}.oo") }
  text
}

// An edit opens some doll and then changes her. `turns` choose the way in to that doll.
pub data Edit { family: u8, turns: List<u8>, count: Count, change: Change }

pub fn built_by(edits: [Edit]) -> Piece {
  var piece = piece_of("2400_AB_A.oo_B.ooo")
  for next in edits {
    var place = Place { family: next.family % piece.families.size }
    for turn in next.turns {
      inner = place.child(turn % 3)
      if piece.doll_at(inner) is not none { place = inner }
    }

    if next.change is :add_family and piece.families.size == max_families { continue }
    if next.change is :remove_family and piece.families.size == 1 { continue }
    piece = changes.apply(piece, place, :open(next.count)) catch _ { continue }
    piece = changes.apply(piece, place, next.change) catch _ { continue }
  }

  piece
}

// Where `built_by` makes small pieces, these are often deep, and have silences, shared paints and
// families that repeat. Half have only thin dolls, whose hits often coincide.
pub fn random_piece(seed: u32) -> Piece {
  var dice = random.new(seed)
  for _ in 0..1000 {
    (paints, fattest) = (1 + dice.below(8), if dice.below(2) == 0 { 2 } else { 9 })
    var text = "{500 + 100 * dice.below(20)}_"
    for _ in 0..min(1 + dice.below(4), 3) {
      text.add(random_doll(edit dice, dice.below(3), paints, fattest))
    }

    for paint in 0..paints {
      text.add("_{letter(paint)}.")
      for _ in 0..2 + dice.below(1 + dice.below(6)) {
        text.add(random_doll(edit dice, paint + 1 + dice.below(3).pow(3), paints, fattest))
      }
    }

    // It's refused if it has too many dolls.
    if notation.parse(text) is some(piece) { return piece }
  }

  panic("every piece was refused")
}

// Two or three quick families, whose hits often fall between one another's.
pub fn crowded_piece(seed: u32) -> Piece {
  var dice = random.new(seed)
  families = 2 + dice.below(2)
  var text = "{500 + 100 * dice.below(4)}_{"ABC"[..families]}"
  for paint in 0..2 * families {
    text.add("_{letter(paint)}.")
    for _ in 0..if paint < families { 3 + dice.below(4) } else { 2 + dice.below(2) } {
      text.add(random_doll(edit dice, paint + families, 2 * families, 2))
    }
  }

  piece_of(text)
}

// She's bare if `paint` isn't one of the piece's.
fn random_doll(edit dice: random.Rng, paint: Int, paints: Int, fattest: Int) -> Text {
  silence = if dice.below(8) == 0 { "-" } else { "" }
  "{1 + dice.below(fattest)}{silence}{if paint < paints { letter(paint) } else { 'o' }}"
}

fn letter(paint: Int) -> Char { Char("ABCDEFGH"[paint]) }

pub const rearrangements: List<Rearrangement> = [
  :earlier, :later, :start_here, :twin, :take_out, :ungroup,
  :group(2), :group(3), :group(4), :group(5), :group(6), :group(7),
]
