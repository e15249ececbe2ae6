// Runs in the page, and gives it an AudioContext that renders to memory in place of a loudspeaker.
// The nodes are the browser's own. The clock waits for the page, so a busy machine hears the same.
{
  const press = async (label) => {
    await waitForControl(label);

    // The page opens its link in a task, just after it first draws.
    await sleep(50);
    pressControl(label);
  };

  // Presses Play, and later Stop, and returns the left and right channels. It leaves how long
  // they took to make in `window.workSeconds`. The page gets a turn every `step` seconds.
  window.record = async ({ rate, seconds, stopAt, hasLatency, hasLimiter = true, step = 0.05 }) => {
    const context = new OfflineAudioContext(2, Math.round(rate * seconds), rate);
    let closedAt = seconds;
    if (hasLatency) context.outputLatency = 0;
    context.close = async () => void (closedAt = context.currentTime);
    window.AudioContext = function () {
      return context;
    };

    if (!hasLimiter) {
      window.DynamicsCompressorNode = function () {
        return new GainNode(context);
      };
    }

    await press("Play");
    let resumedAt = performance.now();
    window.workSeconds = 0;
    const steps = Math.round(stopAt / step);
    for (let count = 1; count <= steps; count++) {
      context.suspend(count * step).then(async () => {
        window.workSeconds += (performance.now() - resumedAt) / 1000;

        // That's long enough for the player's timer to come round.
        await sleep(700 * step);
        window.sawPlayhead ||= document.querySelector("#playhead") !== null;
        if (count === steps) await press("Stop");
        resumedAt = performance.now();
        context.resume();
      });
    }

    // A real context makes no more sound once it's closed.
    const sound = await context.startRendering();
    return [0, 1].map((side) => [...sound.getChannelData(side).fill(0, closedAt * rate)]);
  };
}
