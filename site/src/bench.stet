// The workbench, where the chosen doll is changed.
import ./studio
import ./words

pub view Bench() {
  <aside aria-label="Workbench">
    <h2>{words.place_name(studio.chosen)}</h2>
    <Opening/>
  </aside>
}

view Opening() {
  inside = studio.piece.box.inside(studio.chosen_doll).size

  <section>
    <h3>"Open her into"</h3>
    <div class="choices">
      for count in 2..=7 {
        <button
          aria-label="Open into {count}"
          aria-pressed={count == inside}
          on.click={studio.make(:open(count))}
        >
          "{count}"
        </button>
      }
    </div>
  </section>
}
