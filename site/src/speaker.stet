// Plays knocks through Web Audio. It's a port, so that a test can listen in its place.
import browser
import ./woodblock { Knock, sampled_pitch }

pub port Speaker {
  // A browser allows this only after a click or a key press. It's false if there's no Web Audio.
  switch_on() -> Bool
  switch_off()

  // The speaker's clock in seconds, and how far the ear is behind it.
  now() -> F64
  latency() -> F64
  play(knock: Knock)
}

type Wiring { context: AudioContext, block: AudioBuffer, mixer: GainNode }

var wiring: Wiring? = none

pub data WebSpeaker {}

pub WebSpeaker is Speaker {
  fn switch_on(self) -> Bool { connect() }
  fn switch_off(self) { disconnect() }
  fn now(self) -> F64 { open_context()?.current_time else 0.0 }
  fn latency(self) -> F64 { open_context().map(latency_of) else 0.0 }
  fn play(self, knock: Knock) { schedule(knock) }
}

fn open_context() -> AudioContext? { @wiring?.context }

fn latency_of(context: AudioContext) -> F64 {
  if context.supports("outputLatency") { context.output_latency } else { 0.0 }
}

fn connect() -> Bool {
  if window.supports("AudioContext") { @wiring = wire_up(AudioContext()) }
  @wiring is not none
}

action disconnect() {
  overlap if running

  if @wiring.take() is some(ended) { await ended.context.close() }
}

fn schedule(knock: Knock) {
  Wiring { context, block, mixer } = @wiring else return
  source = AudioBufferSourceNode(context, buffer: block, playback_rate: knock.pitch / sampled_pitch)
  volume = GainNode(context, gain: knock.loudness)
  panner = StereoPannerNode(context, pan: knock.pan)
  source.connect(volume)
  volume.connect(panner)
  panner.connect(mixer)
  source.start(knock.time)
}

fn wire_up(context: AudioContext) -> Wiring {
  samples = woodblock.samples(context.sample_rate)
  block = AudioBuffer(length: samples.size, sample_rate: context.sample_rate)
  block.copy_to_channel(samples, 0)

  // The limiter keeps three families that knock together from clipping. It starts out turned down,
  // so its release has to be over before the first knock.
  mixer = GainNode(context, gain: 0.55)
  limiter =
    DynamicsCompressorNode(context, threshold: -6, knee: 4, ratio: 16, attack: 0.001, release: 0.05)
  mixer.connect(limiter)
  limiter.connect(context.destination)
  Wiring { context, block, mixer }
}
