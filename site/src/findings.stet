// The key under the stage, which counts what's marked on it.
import ./hearing { near_miss_ms }
import ./piece { Place }
import ./studio
import ./words

pub view Findings() {
  score = studio.score

  <div role="status">
    if score.tracks.size > 1 {
      <p id="threads">
        <i class="thread"></i>
        "{score.threads.size.with_noun("thread", "threads")}, where hits coincide exactly"
      </p>
    }
    if not score.near_misses.is_empty() {
      <button
        id="near-misses"
        class="plain"
        data-tip="Choose the next one"
        on.click={choose_next(score.near_misses)}
      >
        <i class="near"></i>
        "{score.near_misses.size.with_noun("hit misses", "hits miss")} by under {near_miss_ms} ms"
      </button>
    }
    if score.blurs.map(blur => blur.shortest_gap_ms).min() is some(gap) {
      <button
        id="blurs"
        class="plain"
        data-tip="Choose the next one"
        on.click={choose_next(score.blurs.map(blur => blur.first))}
      >
        <i class="blur"></i>
        "Too fast to hear in {score.blurs.size.with_noun("place", "places")}: down to {words.duration(gap)} apart"
      </button>
    }
  </div>
}

fn choose_next(places: [Place]) {
  next = places.find(studio.chosen).map(at => (at + 1) % places.size) else 0
  studio.choose(places[next])
}
