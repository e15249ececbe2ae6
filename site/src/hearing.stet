// Where the ear and the arithmetic disagree: hits that are too fast to tell apart, and hits that
// sound together though they aren't.
import ./fraction { Fraction }
import ./piece { Place }
import ./timeline { Hit }

// At more than twenty a second, knocks fuse into a buzz.
pub const blur_ms = 50.0

// Two different knocks that are closer than this are heard as one.
pub const near_miss_ms = 20.0

// What one family plays. The hits are in order, and go round again after `loop_bars`.
pub data Track { hits: List<Hit>, loop_bars: Int, bar_ms: Int }

// A run of hits that are too fast to hear.
pub data Blur { first: Place, from: Fraction, to: Fraction, shortest_gap_ms: F64 }

// Only the last step rounds, so different times never come out as 0 ms apart.
fn Track.ms_between(self, from: Fraction, to: Fraction, loops: Int) -> F64 {
  top = (i128(to.top) + i128(loops * @loop_bars) * to.bottom) * from.bottom
    - i128(from.top) * to.bottom
  F64(top * @bar_ms) / F64(i128(from.bottom) * to.bottom)
}

// An index that's past either end counts on into the next loop, or back into the last.
fn Track.ms_to_hit(self, from: Fraction, index: Int) -> F64 {
  @ms_between(from, @hits[index.floor_mod(@hits.size)].time, index.floor_div(@hits.size))
}

pub fn Track.blurs(self) -> List<Blur> {
  var blurs = List<Blur>(), run: Blur? = none
  for index, hit in @hits {
    gap = @ms_to_hit(hit.time, index + 1)
    if gap >= blur_ms {
      if run.take() is some(ended) { blurs.push(ended) }
      continue
    }

    to = @hits.get(index + 1)?.time else Fraction(@loop_bars, 1)
    so_far = run else Blur { first: hit.place, from: hit.time, to, shortest_gap_ms: gap }
    run = Blur { ..so_far, to, shortest_gap_ms: min(gap, so_far.shortest_gap_ms) }
  }

  if run is some(ended) { blurs.push(ended) }
  blurs
}

// How far it is from `time` to the closest hit, which is negative if that comes earlier.
pub fn Track.ms_to_nearest(self, time: Fraction) -> F64? {
  if @hits.is_empty() { return none }
  next = @hits.partition_point(hit => hit.time.is_before(time))
  (earlier, later) = (@ms_to_hit(time, next - 1), @ms_to_hit(time, next))
  if -earlier < later { earlier } else { later }
}

pub fn Track.count_before(self, bars: F64) -> Int {
  @hits.partition_point(hit => hit.time.to_float() < bars)
}
