// Sets the dolls out in time, and finds when each one knocks.
import ./bounds { is_in_bounds, max_bottom, max_loop_bars, max_shares, max_top }
import ./doll { Doll, max_nesting }
import ./fraction { Fraction }
import ./paintbox { Paintbox, level_of }
import ./piece { Piece, Place }
import ./rhythm {
  Beat, beats_of, beats_of_doll, beats_of_family, beats_of_first, round_of, share_of,
}
import ./span { Span, add_up_to, follow_on }

// One appearance of a doll. She's hushed if she's silent, or inside a doll who is.
pub type Timed {
  pub readonly doll: Doll,
  pub readonly place: Place,
  pub readonly span: Span,
  pub readonly is_hushed: Bool,
  pub readonly inside: List<Timed>,
}
  // The dolls inside always add up to exactly their parent's duration, with no gap or overlap.
  claim @inside.is_empty() or add_up_to(@inside.map(inner => inner.span), @span)
  claim @inside.is_empty() or follow_on(@inside.map(inner => inner.span), @span)
  // Silence reaches all the way in, and no further out.
  claim every inner in @inside { inner.is_hushed == (@is_hushed or inner.doll.is_silent) }
  // No doll is too deep, or has numbers that are too large to work with.
  claim @place.path.size <= max_nesting and @span.to <= max_top and @span.scale <= max_bottom

// A bare doll knocks as her time begins.
pub type Hit {
  pub readonly place: Place,
  pub readonly time: Fraction,
  pub readonly length: Fraction,
}
  claim is_in_bounds(@time)

// The hits are these beats, one for one and in the same order.
pub spec fn are_hits_for(hits: [Hit], beats: [Beat]) -> Bool {
  hits.size == beats.size and every i, hit in hits { is_hit_for(hit, beats[i]) }
}

spec fn is_hit_for(hit: Hit, beat: Beat) -> Bool {
  hit.place.family == beat.family
    and hit.place.repeat == beat.repeat
    and hit.place.path == beat.path
    and beat.starts_at(hit.time)
    and beat.lasts(hit.length)
}

spec fn beat_at(place: Place, span: Span) -> Beat {
  Beat {
    family: place.family,
    repeat: place.repeat,
    path: place.path,
    from: span.from,
    to: span.to,
    scale: span.scale,
  }
}

// The spans of the dolls that knock: those with nothing inside, unless they're hushed.
pub spec fn heard_in(timed: Timed) -> [Beat] {
  if timed.inside.is_empty() and not timed.is_hushed { return [beat_at(timed.place, timed.span)] }
  timed.inside.flat_map(inner => heard_in(inner))
}

pub spec fn heard_in_all(dolls: [Timed]) -> [Beat] { dolls.flat_map(timed => heard_in(timed)) }

// Returns the outermost dolls of one whole loop, family by family.
pub fn unfold(piece: Piece) -> List<Timed> {
  claim heard_in_all(result) == beats_of(piece, piece.loop_bars())
  claim never panics except ["deep recursion"]

  var outermost = List<Timed>()
  spec bars = piece.loop_bars()
  for family, doll in piece.families {
    invariant heard_in_all(outermost)
      == range_list(0, family).flat_map(done => beats_of_family(piece, done, bars))

    spec earlier = heard_in_all(outermost)
    for repeat in 0..piece.repeats(family) {
      invariant heard_in_all(outermost)
        == earlier + range_list(0, repeat).flat_map(done => {
          beats_of_doll(piece.box, doll, round_of(family, done, doll.girth))
        })

      span = Span { from: repeat * doll.girth, to: (repeat + 1) * doll.girth }
      outermost.push(unfold_doll(piece.box, doll, Place { family, repeat }, span, false))
    }
  }

  outermost
}

fn unfold_doll(box: Paintbox, doll: Doll, place: Place, span: Span, is_in_silence: Bool) -> Timed {
  proved require place.path.size + level_of(box, doll) <= max_nesting
  proved require is_in_reach(span, place.path.size)
  claim never panics except ["deep recursion"]
  claim result.span == span and result.doll == doll
  claim result.place == place
  claim result.is_hushed == (is_in_silence or doll.is_silent)
  claim result.inside.map(inner => inner.doll) == box.inside(doll)

  // Each inner doll's share of the time is her girth, out of all her sisters' and her own.
  claim every inner in result.inside {
    inner.span.to - inner.span.from == (span.to - span.from) * inner.doll.girth
      and inner.span.scale == span.scale * box.inside(doll).sum(sister => Int(sister.girth))
  }

  claim heard_in(result)
    == if is_in_silence { [] } else { beats_of_doll(box, doll, beat_at(place, span)) }

  is_hushed = is_in_silence or doll.is_silent
  dolls = box.inside(doll)
  if dolls.is_empty() { return Timed { doll, place, span, is_hushed, inside: [] } }

  proof one_level_deeper(span, place.path.size, rhythm.girth_of(dolls))
  parts = span.divide(dolls.map(inner => Int(inner.girth)))
  var inside = List<Timed>()
  for position, inner in dolls {
    invariant heard_in_all(inside)
      == if is_hushed { [] } else { beats_of_first(box, doll, beat_at(place, span), position) }

    inner_place = place.child(position)

    // Her part is the share that rhythm.stet gives her, and its numbers are still small enough.
    prove dolls.map(sister => Int(sister.girth))[..position]
      == dolls[..position].map(sister => Int(sister.girth))
    prove beat_at(inner_place, parts[position]) == share_of(beat_at(place, span), dolls, position)
    prove is_in_reach(parts[position], place.path.size + 1)
    inside.push(unfold_doll(box, inner, inner_place, parts[position], is_hushed))
  }

  prove inside.map(inner => inner.span) == parts
  Timed { doll, place, span, is_hushed, inside }
}

// The span is inside the longest loop, and is cut no finer than this many levels could cut it.
spec fn is_in_reach(span: Span, depth: Int) -> Bool {
  span.to <= max_loop_bars * span.scale and span.scale <= Int(max_shares).power(depth)
}

proof fn one_level_deeper(span: Span, depth: Int, shares: Int) {
  require 0 <= depth < max_nesting, is_in_reach(span, depth), 0 < shares <= max_shares
  claim span.scale * shares <= Int(max_shares).power(depth + 1) <= max_bottom
  claim span.to * shares <= max_loop_bars * span.scale * shares
}

// Visits each doll before those that are inside her.
pub fn visit_all(dolls: [Timed], visit: fn(Timed)) {
  for doll in dolls {
    visit(doll)
    visit_all(doll.inside, visit)
  }
}

// Returns the hits family by family, and each family's in order of time.
pub fn hits_of(dolls: [Timed]) -> List<Hit> {
  claim are_hits_for(result, heard_in_all(dolls))

  var hits = List<Hit>()
  add_hits(edit hits, dolls, proof_only([]))
  hits
}

// `earlier` is the beats that `hits` already has, which only the proof needs.
fn add_hits(edit hits: List<Hit>, dolls: [Timed], earlier: ProofOnly<List<Beat>>) {
  proved require are_hits_for(hits, earlier)
  claim are_hits_for(hits, earlier + heard_in_all(dolls))

  for at, timed in dolls {
    invariant are_hits_for(hits, earlier + heard_in_all(dolls[..at]))

    if timed.inside.is_empty() and not timed.is_hushed {
      hits.push(Hit { place: timed.place, time: timed.span.start(), length: timed.span.length() })
    } else {
      add_hits(edit hits, timed.inside, proof_only(earlier + heard_in_all(dolls[..at])))
    }
  }
}

pub fn timed_at(dolls: [Timed], place: Place) -> Timed? {
  var found: Timed? = none
  visit_all(dolls, timed => if timed.place == place { found = timed })
  found
}
