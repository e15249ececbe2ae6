// Writes a piece as a short text, for saving and for links, and reads it back.
//
// In "2400_A2o_A.B-o_B.3oo", a bar lasts 2400 ms and the families are "A" and "2o". The other parts
// say what's inside the paints A and B. A doll is her girth if that isn't 1, a "-" if she's silent,
// and then her paint's letter, or "o" for bare wood.
import ./doll { Doll, Girth, Insides, Paint }
import ./piece { BarMs, Families, Piece }

pub fn write(piece: Piece) -> Text {
  var text = "{piece.bar_ms}_{write_dolls(piece.families)}"
  for paint in piece.box.insides.keys().sorted() {
    text.add("_{letter(paint)}.{write_dolls(piece.box.inside(Doll { paint }))}")
  }

  text
}

fn letter(paint: Paint) -> Char { Char(u8(Int('A') + paint)) }

fn write_dolls(dolls: [Doll]) -> Text {
  var text = ""
  for doll in dolls {
    if doll.girth > 1 { text.add("{doll.girth}") }
    if doll.is_silent { text.add("-") }
    text.push_char(doll.paint.map(letter) else 'o')
  }

  text
}

// Returns none if the text is garbled, or describes a piece that breaks a rule.
pub fn parse(text: Str) -> Piece? {
  parts = text.split('_').list()
  [tempo, outermost, ..] = parts else return none
  bar_ms = try BarMs.of(try tempo.to_int())
  families = try Families.of(try parse_dolls(outermost))
  var insides = Map<Paint, Insides>()
  for part in parts[2..] {
    [name, '.', ..] = part.bytes else return none
    paint = try parse_paint(name)
    if insides.has(paint) { return none }
    insides[paint] = try Insides.of(try parse_dolls(part.bytes[2..]))
  }

  Piece(families, insides, bar_ms) catch _ { return none }
}

fn parse_paint(name: u8) -> Paint? { Paint.of(Int(name) - Int('A')) }

fn parse_dolls(text: [u8]) -> List<Doll>? {
  var dolls = List<Doll>(), girth: Girth? = none, is_silent = false
  for symbol in text {
    match symbol {
      '1'..='9' if girth is not none => return none
      '1'..='9' => girth = try Girth.of(symbol - '0')
      '-' => is_silent = true
      else => {
        paint = if symbol == 'o' { none } else { some(try parse_paint(symbol)) }
        dolls.push(Doll { paint, girth: girth.take() else 1, is_silent })
        is_silent = false
      }
    }
  }

  if girth is none and not is_silent { dolls } else { none }
}
