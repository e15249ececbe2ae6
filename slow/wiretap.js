// Runs in the page, and records what a real AudioContext gives its limiter. The recorder is on the
// audio thread, so a busy page can't disturb it.
{
  const recorder = `registerProcessor("recorder", class extends AudioWorkletProcessor {
    at = 0;
    sound = [0, 1].map(() => new Float32Array(20 * sampleRate));
    answer = (this.port.onmessage = () => this.port.postMessage(this.sound));
    process([channels]) {
      channels.forEach((levels, side) => this.sound[side].set(levels, this.at));
      this.at += 128;
      return true;
    }
  })`;

  // Plays for `seconds`, and returns the sound from its first beat, and how fast its clock ran.
  // `meanwhile` is called just after Play.
  window.overhear = async ({ rate, seconds }, meanwhile = () => {}) => {
    const context = new AudioContext({ sampleRate: rate });
    await context.audioWorklet.addModule(URL.createObjectURL(new Blob([recorder], { type: "text/javascript" })));
    const tap = new AudioWorkletNode(context, "recorder");
    window.AudioContext = function () {
      return context;
    };
    window.DynamicsCompressorNode = function () {
      return tap;
    };

    await waitForControl("Play");
    await sleep(1500);
    const [clockAtPlay, timeAtPlay] = [context.currentTime, performance.now()];
    pressControl("Play");
    meanwhile();
    await sleep(1000 * seconds + 300);
    const speed = (1000 * (context.currentTime - clockAtPlay)) / (performance.now() - timeAtPlay);
    tap.port.postMessage("");
    const { data } = await new Promise((resolve) => (tap.port.onmessage = resolve));
    pressControl("Stop");

    // The player starts 100 ms after one of the clock's steps, which are 128 samples apart.
    const onset = data[0].findIndex((level) => Math.abs(level) > 1e-4);
    const firstBeat = Math.round((onset - 0.1 * rate) / 128) * 128 + 0.1 * rate;
    return { speed, sound: data.map((levels) => levels.subarray(firstBeat)) };
  };
}
