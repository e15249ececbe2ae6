// Goes round the loop a little ahead of the ear, and says which knocks are due.
import ./score { Score }
import ./woodblock { Knock, knock_for }

// Every hit before `position`, in bars, has been handed out. That point is heard at `time`.
pub type Transport { started: F64, time: F64, position: F64 = 0.0 }

pub fn Transport.new(start: F64) -> Transport { Transport { started: start, time: start } }

// Returns the knocks from where it left off up to `horizon`. The score may differ from call to
// call.
pub fn Transport.advance(edit self, score: Score, now: F64, horizon: F64) -> List<Knock> {
  if horizon <= @time { return [] }

  // If the page has stalled, what it missed is skipped, and not played all at once.
  from_time = max(@time, now)
  from = @position_at(score, from_time)
  var to = from + (horizon - from_time) / bar_seconds(score)
  var loop_start = from_time - from * bar_seconds(score)
  var knocks = knocks_between(score, from, to, loop_start)
  while to >= F64(score.loop_bars) {
    to -= F64(score.loop_bars)
    loop_start += F64(score.loop_bars) * bar_seconds(score)
    knocks.append(knocks_between(score, 0.0, to, loop_start))
  }

  @position = to
  @time = horizon
  knocks
}

// The point in the loop that's heard at `time`, or none if nothing has been heard yet.
pub fn Transport.playhead(self, score: Score, time: F64) -> F64? {
  if time < @started { none } else { @position_at(score, time) }
}

fn Transport.position_at(self, score: Score, time: F64) -> F64 {
  bars = @position + (time - @time) / bar_seconds(score)
  bars - (bars / F64(score.loop_bars)).floor() * F64(score.loop_bars)
}

fn bar_seconds(score: Score) -> F64 { F64(score.bar_ms) / 1000.0 }

fn knocks_between(score: Score, from: F64, to: F64, loop_start: F64) -> List<Knock> {
  var knocks = List<Knock>()
  for track in score.tracks {
    for index in track.count_before(from)..track.count_before(to) {
      hit = track.hits[index]
      time = loop_start + hit.time.to_float() * bar_seconds(score)
      knocks.push(knock_for(hit, time, track.ms_to_next(index)))
    }
  }

  knocks
}
