// How the page puts dolls and times into words.
import ./doll { Doll }
import ./palette { paint_name, wood_of }
import ./piece { Place }

// "Oak 2.1" is the first doll in the second doll of the Oak family's outermost.
pub fn place_name(place: Place) -> Text {
  var name: Text = wood_of(place.family).title
  if not place.path.is_empty() {
    name.add(" {place.path.map(position => "{position + 1}").join(".")}")
  }

  if place.repeat > 0 { name.add(", round {place.repeat + 1}") }
  name
}

pub fn doll_kind(doll: Doll) -> Text {
  kind = doll.paint.map(paint_name) else "bare"
  if doll.is_silent { "silent {kind} doll" } else { "{kind} doll" }
}
