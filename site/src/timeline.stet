// Sets the dolls out in time, and finds when each one knocks.
import ./doll { Doll }
import ./fraction { Fraction }
import ./paintbox { Paintbox }
import ./piece { Piece, Place }
import ./span { Span, add_up_to, follow_on }

// One appearance of a doll. It's hushed if it's silent, or inside a doll that is.
pub type Timed {
  pub readonly doll: Doll,
  pub readonly place: Place,
  pub readonly span: Span,
  pub readonly is_hushed: Bool,
  pub readonly inside: List<Timed>,
}
  // The dolls inside always add up to exactly their parent's duration, with no gap or overlap.
  claim @inside.is_empty() or add_up_to(@inside.map(inner => inner.span), @span)
  claim @inside.is_empty() or follow_on(@inside.map(inner => inner.span), @span)

// A bare doll knocks as its time begins.
pub data Hit { place: Place, time: Fraction, length: Fraction }

// Returns the outermost dolls of one whole loop, family by family.
pub fn unfold(piece: Piece) -> List<Timed> {
  var outermost = List<Timed>()
  for family, doll in piece.families {
    for repeat in 0..piece.repeats(family) {
      span = Span { from: repeat * doll.girth, to: (repeat + 1) * doll.girth }
      outermost.push(unfold_doll(piece.box, doll, Place { family, repeat }, span, false))
    }
  }

  outermost
}

fn unfold_doll(box: Paintbox, doll: Doll, place: Place, span: Span, is_in_silence: Bool) -> Timed {
  claim result.span == span and result.doll == doll
  claim result.inside.map(inner => inner.doll) == box.inside(doll)

  // Each inner doll's share of the time is her girth, out of all her sisters' and her own.
  claim every inner in result.inside {
    inner.span.to - inner.span.from == (span.to - span.from) * inner.doll.girth
      and inner.span.scale == span.scale * box.inside(doll).sum(sister => Int(sister.girth))
  }

  is_hushed = is_in_silence or doll.is_silent
  dolls = box.inside(doll)
  if dolls.is_empty() { return Timed { doll, place, span, is_hushed, inside: [] } }

  parts = span.divide(dolls.map(inner => Int(inner.girth)))
  var inside = List<Timed>()
  for position, inner in dolls {
    inside.push(unfold_doll(box, inner, place.child(position), parts[position], is_hushed))
  }

  prove inside.map(inner => inner.span) == parts
  Timed { doll, place, span, is_hushed, inside }
}

// Visits each doll before those that are inside it.
pub fn visit_all(dolls: [Timed], visit: fn(Timed)) {
  for doll in dolls {
    visit(doll)
    visit_all(doll.inside, visit)
  }
}

// Returns the hits family by family, and each family's in order of time.
pub fn hits_of(dolls: [Timed]) -> List<Hit> {
  var hits = List<Hit>()
  visit_all(dolls, timed => {
    if timed.inside.is_empty() and not timed.is_hushed {
      hits.push(Hit { place: timed.place, time: timed.span.start(), length: timed.span.length() })
    }
  })

  hits
}

pub fn timed_at(dolls: [Timed], place: Place) -> Timed? {
  var found: Timed? = none
  visit_all(dolls, timed => if timed.place == place { found = timed })
  found
}
