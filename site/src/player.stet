// Plays the piece, and keeps track of what's being heard.
import widgets/toasts
import ./piece { Place }
import ./speaker { Speaker }
import ./studio
import ./transport { Transport }
import ./woodblock { voice_for }

// Knocks are handed to the speaker this many seconds early, so that a busy page keeps time.
const lookahead = 0.25

// A held key's steps are slower to draw than single ones, in a large piece.
const held_lookahead = 0.4

// The speaker gets this long to wake before the first knock.
const lead_in = 0.1

pub var is_playing = false

// It's in bars from the start of the loop.
pub var playhead: F64? = none

pub live sounding: List<Place> = @playhead.map(bars => studio.score.sounding_at(bars)) else []

var transport = Transport(0.0)

pub fn toggle() {
  if @is_playing { stop() } else { play_from_start() }
}

pub fn play_from_start() {
  stop()
  if not Speaker.switch_on(studio.score.hits.map(voice_for)) {
    return toasts.show("This browser can't make sound.", kind: :error)
  }

  @transport = Transport(Speaker.now() + lead_in)
  @is_playing = true
  play_due_knocks()
}

fn stop() {
  Speaker.switch_off()
  @is_playing = false
  @playhead = none
}

// A browser hands over keys ahead of timers and frames, so each one has to give the player a turn.
pub fn keep_ahead_of(key: KeyEvent) {
  if @is_playing {
    play_due_knocks(ahead: if key.repeat { held_lookahead } else { lookahead })
  }
}

fn play_due_knocks(ahead: F64 = lookahead) {
  now = Speaker.now()
  Speaker.play(@transport.advance(studio.score, now, now + ahead))
}

// This goes by a timer, since a hidden tab gets no frames.
task keep_playing {
  run while @is_playing

  loop {
    await sleep(30ms)
    play_due_knocks()
  }
}

// Slow frames can keep the timer waiting for several in a row, so each one plays what's due too.
task follow_frames {
  run while @is_playing

  loop {
    _ = await Window.next_frame()
    play_due_knocks()
    @playhead = @transport.playhead(studio.score, Speaker.now() - Speaker.latency())
  }
}
