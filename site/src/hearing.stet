// Where the ear and the arithmetic disagree: hits that are too fast to tell apart, and hits that
// sound together though they aren't.
import ./bounds { is_in_bounds }
import ./fraction { Fraction }
import ./piece { BarMs, LoopBars, Place }
import ./runs { Run, find_runs, wrapped }
import ./timeline { Hit }

// At more than twenty a second, knocks fuse into a buzz.
pub const too_fast_ms = 50

// Families that take turns that fast are too fast together, once a run has this many moments.
const least_together = 6

// Two different knocks that are closer than this are heard as one.
pub const near_miss_ms = 20

// What one family plays. The hits are in order, and go round again after `loop_bars`.
pub data Track { hits: List<Hit>, loop_bars: LoopBars, bar_ms: BarMs }

// One family's buzz, or a run in which the families are too fast together. If it passes the loop's
// end, it has two stretches.
pub data Warning { first: Place, stretches: List<Stretch>, shortest_gap_ms: F64 }
pub data Stretch { from: Fraction, to: Fraction }

// It's `top / bottom` ms from one time to another. As a float, exactly 50 ms can come out as less.
data Gap { top: i128, bottom: i128 }

fn Gap.is_under(self, ms: Int) -> Bool { @top.abs() < @bottom * ms }

// Only this step rounds, so different times never come out as 0 ms apart.
fn Gap.ms(self) -> F64 { F64(@top) / F64(@bottom) }

fn Track.gap_between(self, from: Fraction, to: Fraction, loops: Int) -> Gap {
  top = (i128(to.top) + i128(loops * @loop_bars) * to.bottom) * from.bottom
    - i128(from.top) * to.bottom
  Gap { top: top * @bar_ms, bottom: i128(from.bottom) * to.bottom }
}

// An index that's past either end counts on into the next loop, or back into the last.
fn Track.gap_to_hit(self, from: Fraction, index: Int) -> Gap {
  @gap_between(from, @hits[index.floor_mod(@hits.size)].time, index.floor_div(@hits.size))
}

fn Track.gap_after(self, index: Int) -> Gap { @gap_to_hit(@hits[index].time, index + 1) }

pub fn Track.ms_to_next(self, index: Int) -> F64 { @gap_after(index).ms() }

spec fn Track.has_room_for(self, run: Run) -> Bool {
  0 <= run.first < @hits.size and 1 <= run.gaps <= @hits.size
}

fn Track.fast_runs(self) -> List<Run> {
  claim every run in result { @has_room_for(run) }
  claim never panics

  find_runs(List.filled_by(@hits.size, index => @gap_after(index).is_under(too_fast_ms)))
}

pub fn Track.buzzes(self) -> List<Warning> {
  claim never panics

  @fast_runs().map(run => @warning_for(run, @hits[0].time))
}

// A run that passes the loop's end is marked again from `resumed_at`.
fn Track.warning_for(self, run: Run, resumed_at: Fraction) -> Warning {
  proved require @has_room_for(run)
  claim never panics

  (first, count, last) = (@hits[run.first], @hits.size, run.first + run.gaps)
  (from, to) = (first.time, @hits[wrapped(last, count)].time)
  stretches: List<Stretch> = if last < count {
    [Stretch { from, to }]
  } else {
    [Stretch { from, to: Fraction(@loop_bars, 1) }, Stretch { from: resumed_at, to }]
  }

  var shortest_gap_ms = F64(too_fast_ms)
  for index in run.first..last {
    shortest_gap_ms = min(shortest_gap_ms, @ms_to_next(wrapped(index, count)))
  }

  Warning {
    first: first.place,
    stretches: stretches.filter(it => it.from != it.to),
    shortest_gap_ms,
  }
}

// The runs that are too fast only with the families together. One that a single family has every
// moment of is already that family's buzz.
pub fn find_too_fast_together(tracks: [Track]) -> List<Warning> {
  claim never panics

  top = tracks.first() else return []
  together = Track { ..top, hits: moments_of(tracks.flat_map(track => track.hits)) }
  times_by_family = tracks.map(track => Set.of(track.hits.map(hit => hit.time)))
  var warnings = List<Warning>()
  for run in together.fast_runs() {
    if run.gaps + 1 < least_together { continue }
    if times_by_family.any(times => together.is_run_among(run, times)) { continue }
    warnings.push(together.warning_for(run, Fraction(0, 1)))
  }

  warnings
}

// One hit for each different time, in order. The sort is stable, so it's the first that's listed.
fn moments_of(take hits: List<Hit>) -> List<Hit> {
  hits.sort_with((a, b) => a.time.is_before(b.time))
  var moments = List<Hit>()
  for hit in hits {
    if moments.last()?.time != hit.time { moments.push(hit) }
  }

  moments
}

fn Track.is_run_among(self, run: Run, times: Set<Fraction>) -> Bool {
  proved require @has_room_for(run)

  for index in run.first..=run.first + run.gaps {
    if not times.has(@hits[wrapped(index, @hits.size)].time) { return false }
  }

  true
}

// The gaps from `time` back to the last hit before it, and on to the next.
fn Track.gaps_around(self, time: Fraction) -> (Gap, Gap)? {
  if @hits.is_empty() { return none }
  next = @hits.partition_point(hit => hit.time.is_before(time))
  (@gap_to_hit(time, next - 1), @gap_to_hit(time, next))
}

pub fn Track.has_hit_near(self, time: Fraction) -> Bool {
  proved require is_in_bounds(time)
  claim never panics

  (earlier, later) = @gaps_around(time) else return false
  earlier.is_under(near_miss_ms) or later.is_under(near_miss_ms)
}

// How far it is from `time` to the closest hit, which is negative if that comes earlier.
pub fn Track.ms_to_nearest(self, time: Fraction) -> F64? {
  proved require is_in_bounds(time)
  claim never panics

  (earlier, later) = try @gaps_around(time)
  if -earlier.ms() < later.ms() { earlier.ms() } else { later.ms() }
}

pub fn Track.count_before(self, bars: F64) -> Int {
  @hits.partition_point(hit => hit.time.to_float() < bars)
}
