// The key under the stage, which counts what's marked on it.
import ./hearing { Warning, near_miss_ms }
import ./piece { Place }
import ./studio
import ./words

pub view Findings() {
  score = studio.score

  <div role="status">
    if score.tracks.size > 1 {
      <p id="threads">
        <i class="thread"></i>
        "{score.threads.size.with_noun("thread", "threads")}, where hits coincide exactly"
      </p>
    }
    if not score.near_misses.is_empty() {
      <button
        id="near-misses"
        class="plain"
        data-tip="Choose the next one"
        on.click={choose_next(score.near_misses)}
      >
        <i class="near"></i>
        "{score.near_misses.size.with_noun("hit misses", "hits miss")} by under {near_miss_ms} ms"
      </button>
    }
    <TooFast id="buzzes" title="Too fast to hear" warnings={score.buzzes}/>
    <TooFast id="together" title="Too fast together" warnings={score.too_fast_together}/>
  </div>
}

view TooFast(title: Str, warnings: [Warning], ...button) {
  gap = warnings.map(warning => warning.shortest_gap_ms).min() else return

  <button
    class="plain"
    data-tip="Choose the next one"
    on.click={choose_next(warnings.map(warning => warning.first))}
    ...
  >
    <i></i>
    "{title} in {warnings.size.with_noun("place", "places")}: down to {words.duration(gap)} apart"
  </button>
}

fn choose_next(places: [Place]) {
  next = places.find(studio.chosen).map(at => (at + 1) % places.size) else 0
  studio.choose(places[next])
}
