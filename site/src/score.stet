// Everything that's worked out from a piece, for the page to draw and to play.
import ./doll { Paint }
import ./fraction { Fraction }
import ./hearing { Track, Warning, find_too_fast_together }
import ./piece { Piece, Place }
import ./rhythm { beats_of }
import ./threads { Thread, are_threads_of, find_threads, have_different_times }
import ./timeline { Hit, Timed, are_hits_for }

const ring_ms = 110.0

pub data Score {
  loop_bars: Int,
  bar_ms: Int,
  dolls: List<Timed>,
  hits: List<Hit>,
  tracks: List<Track>,
  threads: List<Thread>,
  threaded: Set<Place>,
  near_misses: List<Place>,
  buzzes: List<Warning>,
  too_fast_together: List<Warning>,
}

pub fn Score.new(piece: Piece) -> Score {
  // No piece has numbers that are large enough to overflow.
  claim never panics except ["deep recursion"]

  // The hits are just those that the dolls describe, in a loop that each family fills exactly.
  claim result.loop_bars > 0 and every doll in piece.families { result.loop_bars % doll.girth == 0 }
  claim are_hits_for(result.hits, beats_of(piece, result.loop_bars))

  // The dolls that are drawn, the tracks that are played and the threads all have those hits.
  claim are_hits_for(result.hits, timeline.heard_in_all(result.dolls))
  claim result.tracks.size == piece.families.size and result.bar_ms == piece.bar_ms
  claim every family, track in result.tracks {
    track.hits == result.hits.filter(hit => hit.place.family == family)
      and track.loop_bars == result.loop_bars
      and track.bar_ms == piece.bar_ms
  }

  claim are_threads_of(result.threads, result.hits) and have_different_times(result.threads)
  claim every place: Place {
    result.threaded.has(place) == any thread in result.threads {
      any hit in thread.hits { hit.place == place }
    }
  }

  (loop_bars, bar_ms) = (piece.loop_bars(), piece.bar_ms)
  dolls = timeline.unfold(piece)
  hits = timeline.hits_of(dolls)
  tracks = List.filled_by(piece.families.size, family => {
    Track { hits: hits.filter(hit => hit.place.family == family), loop_bars, bar_ms }
  })

  threads = find_threads(hits)
  threaded = Set.of(threads.flat_map(thread => thread.hits.map(hit => hit.place)))
  near_misses = hits
    .filter(hit => not threaded.has(hit.place) and is_near_another(tracks, hit))
    .map(hit => hit.place)
  buzzes = tracks.flat_map(track => track.buzzes())
  too_fast_together = find_too_fast_together(tracks)
  Score {
    loop_bars,
    bar_ms,
    dolls,
    hits,
    tracks,
    threads,
    threaded,
    near_misses,
    buzzes,
    too_fast_together,
  }
}

fn is_near_another(tracks: [Track], hit: Hit) -> Bool {
  for family, track in tracks {
    if family == hit.place.family { continue }
    if track.has_hit_near(hit.time) { return true }
  }

  false
}

// The other places where the very same doll stands, so that a change to her shows there too.
pub fn Score.echoes_of(self, piece: Piece, place: Place) -> Set<Place> {
  var echoes = Set<Place>()
  if place.parent() is some(parent) {
    (paint, position) = (piece.doll_at(parent)?.paint, place.path[parent.path.size])
    timeline.visit_all(@dolls, timed => {
      if timed.doll.paint == paint { echoes.add(timed.place.child(position)) }
    })
  } else {
    for repeat in 0..piece.repeats(place.family) {
      echoes.add(Place { family: place.family, repeat })
    }
  }

  echoes.swap_remove(place)
  echoes
}

// How long each doll of this paint lasts.
pub fn Score.lengths_painted(self, paint: Paint) -> List<Fraction> {
  var lengths = List<Fraction>()
  timeline.visit_all(@dolls, timed => if timed.doll.paint == paint {
    lengths.push(timed.span.length())
  })

  lengths
}

// The dolls that have only just knocked, when the playhead is at `bars`.
pub fn Score.sounding_at(self, bars: F64) -> List<Place> {
  @tracks.filter_map(track => {
    latest = try track.hits.get(track.count_before(bars) - 1)
    if (bars - latest.time.to_float()) * F64(@bar_ms) < ring_ms { latest.place } else { none }
  })
}
