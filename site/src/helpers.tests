import ./changes { Change }
import ./doll { Count }
import ./notation
import ./piece { Piece, Place, max_families }
import ./timeline { Hit }

pub fn piece_of(text: Str) -> Piece { notation.parse(text) else panic("can't read {text}") }

pub fn hits_in(text: Str) -> List<Hit> { timeline.hits_of(timeline.unfold(piece_of(text))) }

// A step opens some doll and then changes it. `turns` choose the way in to that doll.
pub data Step { family: u8, turns: List<u8>, count: Count, change: Change }

pub fn built_by(steps: [Step]) -> Piece {
  var piece = piece_of("2400_AB_A.oo_B.ooo")
  for step in steps {
    var place = Place { family: step.family % piece.families.size }
    for turn in step.turns {
      inner = place.child(turn % 3)
      if piece.doll_at(inner) is not none { place = inner }
    }

    if step.change is :add_family and piece.families.size == max_families { continue }
    if step.change is :remove_family and piece.families.size == 1 { continue }
    piece = changes.apply(piece, place, :open(step.count)) catch _ { continue }
    piece = changes.apply(piece, place, step.change) catch _ { continue }
  }

  piece
}
