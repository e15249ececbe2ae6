// The key under the stage, which counts what's marked on it.
import ./hearing { Blur, near_miss_ms }
import ./piece { Place }
import ./studio
import ./words

pub view Findings() {
  score = studio.score

  <div role="status">
    if score.tracks.size > 1 {
      <p id="threads">
        <i class="thread"></i>
        "{score.threads.size.with_noun("thread", "threads")}, where hits coincide exactly"
      </p>
    }
    if not score.near_misses.is_empty() {
      <button
        id="near-misses"
        class="plain"
        data-tip="Choose the next one"
        on.click={choose_next(score.near_misses)}
      >
        <i class="near"></i>
        "{score.near_misses.size.with_noun("hit misses", "hits miss")} by under {near_miss_ms} ms"
      </button>
    }
    <TooFast id="blurs" title="Too fast to hear" blurs={score.blurs}/>
    <TooFast id="jumbles" title="Too fast together" blurs={score.jumbles}/>
  </div>
}

view TooFast(title: Str, blurs: [Blur], ...button) {
  gap = blurs.map(blur => blur.shortest_gap_ms).min() else return

  <button
    class="plain"
    data-tip="Choose the next one"
    on.click={choose_next(blurs.map(blur => blur.first))}
    ...
  >
    <i></i>
    "{title} in {blurs.size.with_noun("place", "places")}: down to {words.duration(gap)} apart"
  </button>
}

fn choose_next(places: [Place]) {
  next = places.find(studio.chosen).map(at => (at + 1) % places.size) else 0
  studio.choose(places[next])
}
