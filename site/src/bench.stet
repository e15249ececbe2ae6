// The workbench, where the chosen doll is changed.
import icons { Icon }
import ./copying
import ./doll { max_girth, max_inside }
import ./editing
import ./paint_pots { PaintPots }
import ./palette { wood_of }
import ./piece { max_families }
import ./rearranging { Rearrangement, is_offered }
import ./studio
import ./words

pub view Bench() {
  <aside aria-label="Workbench">
    <hgroup>
      <h2>{words.place_name(studio.chosen)}</h2>
      <p id="timing">{words.timing(studio.chosen_timed.span, studio.piece.bar_ms)}</p>
      <p id="sound">{words.sound(studio.score, studio.chosen_timed)}</p>
    </hgroup>
    <Opening/>
    <Shaping/>
    <Rearranging/>
    <section>
      <h3>"Paint her"</h3>
      <PaintPots/>
      <p id="echo">{words.echo(studio.score, studio.chosen_doll)}</p>
    </section>
    <Family/>
  </aside>
}

view Opening() {
  <section>
    <h3>"Open her into"</h3>
    <div class="choices">
      for count in 2..=7 {
        <button
          aria-label="Open into {count}"
          aria-pressed={count == studio.chosen_timed.inside.size}
          on.click={editing.make(:open(count))}
        >
          "{count}"
        </button>
      }
    </div>
    <p id="sum">{words.sum_inside(studio.chosen_timed)}</p>
  </section>
}

view Shaping() {
  doll = studio.chosen_doll

  <section>
    <h3>"Fatten or silence her"</h3>
    <div class="choices">
      <button
        class="icon"
        aria-label="Thinner"
        disabled={doll.girth == 1}
        on.click={editing.fatten(-1)}
      >
        <Icon name={icons.minus}/>
      </button>
      <output id="girth">{words.girth(studio.piece, studio.chosen)}</output>
      <button
        class="icon"
        aria-label="Fatter"
        disabled={doll.girth == max_girth}
        on.click={editing.fatten(1)}
      >
        <Icon name={icons.plus}/>
      </button>
      <button aria-pressed={doll.is_silent} on.click={editing.make(:toggle_silence)}>
        <Icon name={icons.moon}/>"Silent"
      </button>
    </div>
  </section>
}

view Rearranging() {
  <section class="rearranging">
    <h3>"Rearrange or copy her"</h3>
    <div class="choices">
      <Rearrange how={:earlier}>"Earlier"</Rearrange>
      <Rearrange how={:later}>"Later"</Rearrange>
      <Rearrange how={:start_here}>"Start here"</Rearrange>
      <button disabled={studio.chosen_doll.paint is none} on.click={editing.make(:backwards)}>
        "Backwards"
      </button>
    </div>
    <div class="choices">
      <Rearrange how={:twin}>"Twin"</Rearrange>
      <Rearrange how={:take_out}>"Take out"</Rearrange>
      <Rearrange how={:ungroup}>"Ungroup"</Rearrange>
      // Where the row is too narrow, these two wrap together.
      <div class="choices">
        <button on.click={copying.copy_chosen()}>"Copy"</button>
        <button disabled={not copying.can_paste} on.click={copying.paste()}>"Paste"</button>
      </div>
    </div>
    <div class="choices">
      <span data-tip="Her and the sisters just after her, in a new doll">"Group"</span>
      for count in 2..max_inside {
        <Rearrange how={:group(count)} aria-label="Group {count}">"{count}"</Rearrange>
      }
    </div>
  </section>
}

view Rearrange(how: Rearrangement, children: view(), ...button) {
  <button
    disabled={not is_offered(studio.piece, studio.chosen, how)}
    on.click={editing.make(:rearrange(how))}
    ...
  >
    children()
  </button>
}

view Family() {
  title = wood_of(studio.chosen.family).title
  families = studio.piece.families.size

  <section class="family">
    <h3>"Enclose all of {title} in a larger doll"</h3>
    <div class="choices">
      <button on.click={editing.make(:enclose(2))}>"Twice as long"</button>
      <button on.click={editing.make(:enclose(3))}>"Three times"</button>
    </div>
  </section>
  <div class="choices">
    <button disabled={families == max_families} on.click={editing.make(:add_family)}>
      <Icon name={icons.plus}/>"Add a family"
    </button>
    <button class="ghost" disabled={families == 1} on.click={editing.make(:remove_family)}>
      "Remove {title}"
    </button>
  </div>
}
