import ./notation
import ./piece { Piece }

pub fn piece_of(text: Str) -> Piece { notation.parse(text) else panic("can't read {text}") }
