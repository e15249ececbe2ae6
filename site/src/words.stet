// How the page puts dolls and times into words.
import ./doll { Doll }
import ./kept { Kept }
import ./palette { paint_name, wood_of }
import ./piece { Piece, Place }
import ./score { Score }
import ./span { Span }
import ./timeline { Timed }
import ./fraction { Fraction }

// "Oak 2.1" is the first doll in the second doll of the Oak family's outermost.
pub fn place_name(place: Place) -> Text {
  var name: Text = wood_of(place.family).title
  if not place.path.is_empty() {
    name.add(" {place.path.map(position => "{position + 1}").join(".")}")
  }

  if place.repeat > 0 { name.add(", round {place.repeat + 1}") }
  name
}

pub fn doll_kind(doll: Doll) -> Text {
  kind = doll.paint.map(paint_name) else "bare"
  if doll.is_silent { "silent {kind} doll" } else { "{kind} doll" }
}

pub fn kept_label(kept: Kept, piece: Piece) -> Text {
  families = piece.families.size.with_noun("family", "families")
  "Your piece {kept.number}: {families}, {piece.box.insides.size.with_noun("paint", "paints")}"
}

pub fn kept_title(kept: Kept, piece: Piece) -> Text {
  if kept.name == "" { kept_label(kept, piece) } else { kept.name }
}

pub fn bars(length: Fraction) -> Text {
  if length.top < length.bottom { return "{length.text()} of a bar" }
  if length.top == length.bottom { "1 bar" } else { "{length.text()} bars" }
}

// A time that's more than nothing is never rounded down to 0.
pub fn duration(ms: F64) -> Text {
  if ms >= 1000.0 { return "{(ms / 1000.0).to_fixed(1)} s" }
  if ms >= 100.0 { return "{ms.to_fixed(0)} ms" }
  if ms >= 0.1 { "{ms.to_fixed(1)} ms" } else { "under 0.1 ms" }
}

pub fn timing(span: Span, bar_ms: Int) -> Text {
  start = if span.from == 0 { "the start" } else { span.start().text() }
  "Lasts {bars(span.length())} ({duration(span.length().to_float() * F64(bar_ms))}), from {start}."
}

pub fn sum_inside(timed: Timed) -> Text {
  if timed.inside.is_empty() { return "The dolls inside will share her time." }
  parts = timed.inside.map(inner => inner.span.length().text())
  "{parts.join(" + ")} = {timed.span.length().text()}"
}

pub fn girth(piece: Piece, place: Place) -> Text {
  doll = piece.doll_at(place) else return ""
  if place.parent() is some(outer) and piece.doll_at(outer) is some(parent) {
    return "{doll.girth} of {piece.box.inside(parent).sum(inner => Int(inner.girth))} shares"
  }

  doll.girth.with_noun("bar", "bars")
}

// Says how far a change inside this doll would reach.
pub fn echo(score: Score, doll: Doll) -> Text {
  paint = doll.paint else return "Dolls painted alike share their insides."
  lengths = score.lengths_painted(paint)
  if lengths.size == 1 { return "She's the only {paint_name(paint)} doll." }
  speeds = Set.of(lengths).size.with_noun("speed", "speeds")
  "{lengths.size} {paint_name(paint)} dolls share insides, at {speeds}."
}

// Says what's heard of a doll.
pub fn sound(score: Score, timed: Timed) -> Text {
  if timed.doll.is_silent { return "She's silent, but keeps her time." }
  if timed.is_hushed { return "She's hushed by a silent doll around her." }
  if timed.inside.is_empty() { return meetings(score, timed) }
  "She holds {timeline.hits_of(timed.inside).size.with_noun("hit", "hits")}."
}

// Says how a doll's hit falls against each of the other families.
fn meetings(score: Score, timed: Timed) -> Text {
  var sentences = List<Text>()
  for family, track in score.tracks {
    if family == timed.place.family { continue }
    ms = track.ms_to_nearest(timed.span.start()) else continue
    title = wood_of(family).title
    if ms == 0.0 {
      sentences.push("Knocks exactly with {title}.")
    } else {
      sentences.push(
        "{title} knocks {duration(ms.abs())} {if ms < 0.0 { "earlier" } else { "later" }}."
      )
    }
  }

  if sentences.is_empty() { "She knocks once." } else { sentences.join(" ") }
}
