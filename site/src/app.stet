import site
import widgets/dialog
import widgets/toasts
import widgets/tooltips
import ./bench { Bench }
import ./cupboard
import ./doll_art { Shapes }
import ./findings { Findings }
import ./guide { Welcome }
import ./hints { hint_for }
import ./studio
import ./keyboard
import ./lens { Lens }
import ./saving
import ./speaker { Speaker, WebSpeaker }
import ./stage { Stage }
import ./toolbar { Toolbar }

const config = site.Config { base: "./" }

with Speaker = WebSpeaker {}

// Nothing on the page deletes a kept piece without asking.
claim before cupboard.delete(_) { dialog.confirm returned true }

view Page() {
  <div class="app dark" on.keydown={keyboard.press(event)}>
    <Shapes/>
    <Toolbar/>
    <main>
      if saving.is_held_back {
        <p id="hint" role="alert">
          "This piece isn't being saved, as there's no room to keep your last one."
        </p>
      } else {
        <p id="hint">{hint_for(studio.piece)}</p>
      }
      <Stage/>
      <Welcome/>
      <footer>
        <Findings/>
        <Lens/>
      </footer>
    </main>
    <Bench/>
    <dialog.ConfirmDialog/>
    <toasts.ToastList/>
    <tooltips.Tooltips/>
  </div>
}
