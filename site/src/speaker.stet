// Plays knocks through Web Audio. It's a port, so that a test can listen in its place.
import browser
import ./rolls { Roll }
import ./woodblock { Knock, Voice }

pub port Speaker {
  // A browser allows this only after a click or a key press. It's false if there's no Web Audio.
  // It gets these voices ready, which could otherwise make the first beat late.
  switch_on(voices: List<Voice>) -> Bool
  switch_off()

  // The speaker's clock in seconds, and how far the ear is behind it.
  now() -> F64
  latency() -> F64
  play(knocks: List<Knock>)
}

// A block rings with a knock for every stroke that's sent to it. Nodes for each knock would be
// simpler, but a browser can't keep time with more than about a thousand of those a second.
type Block { voice: Voice, node: ConvolverNode }

type Wiring { context: AudioContext, samples: List<F32>, mixer: GainNode, blocks: List<Block> = [] }

var wiring: Wiring? = none

pub data WebSpeaker {}

pub WebSpeaker is Speaker {
  fn switch_on(self, voices: List<Voice>) -> Bool { connect(voices) }
  fn switch_off(self) { disconnect() }
  fn now(self) -> F64 { open_context()?.current_time else 0.0 }
  fn latency(self) -> F64 { open_context().map(latency_of) else 0.0 }
  fn play(self, knocks: List<Knock>) { schedule(knocks) }
}

fn open_context() -> AudioContext? { @wiring?.context }

fn latency_of(context: AudioContext) -> F64 {
  if context.supports("outputLatency") { context.output_latency } else { 0.0 }
}

fn connect(voices: [Voice]) -> Bool {
  if window.supports("AudioContext") { @wiring = wire_up(AudioContext(), voices) }
  @wiring is not none
}

action disconnect() {
  overlap if running

  if @wiring.take() is some(ended) { await ended.context.close() }
}

fn schedule(knocks: [Knock]) {
  edit wired = @wiring else return
  for knock in knocks { wired.add_block(knock.voice()) }
  for block in wired.blocks {
    own = knocks.filter(knock => knock.voice() == block.voice)
    if own.is_empty() { continue }
    roll = Roll(own, wired.context.sample_rate, wired.context.current_time)
    source = AudioBufferSourceNode(wired.context, buffer: buffer_of(roll.strokes, wired.context))
    source.connect(block.node)
    source.start(roll.start)
  }
}

fn Wiring.add_block(edit self, voice: Voice) {
  if @blocks.any(block => block.voice == voice) { return }
  ringing = buffer_of(woodblock.tuned(@samples, voice.pitch), @context)
  node = ConvolverNode(@context, buffer: ringing, disable_normalization: true)
  panner = StereoPannerNode(@context, pan: voice.pan)
  node.connect(panner)
  panner.connect(@mixer)
  @blocks.push(Block { voice, node })
}

fn buffer_of(samples: [F32], context: AudioContext) -> AudioBuffer {
  buffer = AudioBuffer(length: samples.size, sample_rate: context.sample_rate)
  buffer.copy_to_channel(samples, 0)
  buffer
}

fn wire_up(context: AudioContext, voices: [Voice]) -> Wiring {
  // The limiter keeps three families that knock together from clipping. It starts out turned down,
  // so its release has to be over before the first knock.
  mixer = GainNode(context, gain: 0.55)
  limiter =
    DynamicsCompressorNode(context, threshold: -6, knee: 4, ratio: 16, attack: 0.001, release: 0.05)
  mixer.connect(limiter)
  limiter.connect(context.destination)
  var wired = Wiring { context, samples: woodblock.samples(context.sample_rate), mixer }
  for voice in voices { wired.add_block(voice) }
  wired
}
