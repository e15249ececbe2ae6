import widgets/toasts
import ./bench { Bench }
import ./doll_art { Shapes }
import ./stage { Stage }

view Page() {
  <div class="app dark">
    <Shapes/>
    <header><h1>"Nesting Doll Rhythms"</h1></header>
    <main><Stage/></main>
    <Bench/>
    <toasts.ToastList/>
  </div>
}
