// Marks the bars of a long loop, along the top of the stage.
import ./fraction { Fraction }
import ./frame { Frame }

const steps = [1, 2, 5, 10, 20, 50, 100, 200]
const digit_width = 7.0
const least_space = 12.0

// The bars that are in view, or every second, fifth or tenth of them and so on, as there's room.
fn marked_bars(frame: Frame) -> List<Int> {
  if not frame.has_ruler() { return [] }
  needed = digit_width * F64("{frame.loop_bars - 1}".size) + least_space
  step = steps.first_where(bars => frame.pixels(Fraction(bars, 1)) >= needed)
    else panic("the narrowest stage has room for the longest step")
  var bars = List<Int>()
  for bar in 0..frame.loop_bars by step {
    time = Fraction(bar, 1)
    if not time.is_before(frame.window.start()) and not frame.window.end().is_before(time) {
      bars.push(bar)
    }
  }

  bars
}

pub view Ruler(frame: Frame) {
  <g aria-hidden="true">
    for bar in marked_bars(frame) {
      x = frame.x(Fraction(bar, 1)).to_fixed(1)
      <g class="bar">
        <path d="M{x} 0v7"/>
        <text x={x} y="18">"{bar}"</text>
      </g>
    }
  </g>
}
