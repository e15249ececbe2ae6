import widgets/toasts
import widgets/tooltips
import ./bench { Bench }
import ./doll_art { Shapes }
import ./findings { Findings }
import ./keyboard
import ./lens { Lens }
import ./speaker { Speaker, WebSpeaker }
import ./stage { Stage }
import ./toolbar { Toolbar }

with Speaker = WebSpeaker {}

view Page() {
  <div class="app dark" on.keydown={keyboard.press(event)}>
    <Shapes/>
    <Toolbar/>
    <main>
      <Stage/>
      <footer>
        <Findings/>
        <Lens/>
      </footer>
    </main>
    <Bench/>
    <toasts.ToastList/>
    <tooltips.Tooltips/>
  </div>
}
