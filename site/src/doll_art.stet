// How dolls are drawn.
import ./doll { Paint }
import ./layout { Figure }
import ./palette { is_dotted, paint_color, wood_of }

// Below this many pixels across, a face couldn't be seen, and would only slow the page.
const least_detail = 7.0

// The shapes that every doll reuses. They take their paint or wood from `currentColor`.
pub view Shapes() {
  <svg class="shapes" aria-hidden="true">
    <defs>
      <g id="face"><Face/></g>
      <g id="flower"><Flower/></g>
      <symbol id="bare-doll" viewBox="0 0 100 160" preserveAspectRatio="none"><Carving/></symbol>
      <linearGradient id="roundness">
        <stop offset="0" stop-color="#2a0d00" stop-opacity="0.22"/>
        <stop offset="0.3" stop-color="#fff" stop-opacity="0.14"/>
        <stop offset="0.6" stop-color="#fff" stop-opacity="0"/>
        <stop offset="1" stop-color="#2a0d00" stop-opacity="0.38"/>
      </linearGradient>
      <pattern id="dots" width="10" height="10" patternUnits="userSpaceOnUse">
        <circle cx="2.5" cy="2.5" r="1.4" fill="#fff6e0"/>
        <circle cx="7.5" cy="7.5" r="1.4" fill="#fff6e0"/>
      </pattern>
    </defs>
  </svg>
}

// It fits a head of radius 10.
view Face() {
  <circle r="7.3" fill="#fdebd0" stroke="#f6cd6b" stroke-width="0.7"/>
  <path d="M-7 -0.6A7 7 0 0 1 7 -0.6Q2 -1.6 0 -5Q-2 -1.6 -7 -0.6Z" fill="#5b2f17"/>
  <circle cx="-4" cy="2.9" r="1.5" fill="#f29683"/>
  <circle cx="4" cy="2.9" r="1.5" fill="#f29683"/>
  <g fill="none" stroke="#35190c" stroke-linecap="round">
    <path class="open-eyes" d="M-2.6 0.4v0.4M2.6 0.4v0.4" stroke-width="1.6"/>
    <path class="shut-eyes" d="M-3.9 0.5q1.3 1.3 2.6 0M1.3 0.5q1.3 1.3 2.6 0" stroke-width="0.6"/>
    <path d="M-1.2 4q1.2 1.2 2.4 0" stroke="#c5302a" stroke-width="0.8"/>
  </g>
}

view Flower() {
  for petal in 0..6 {
    <ellipse cy="-5.8" rx="2.9" ry="4.2" fill="#fff6e0" transform="rotate({petal * 60})"/>
  }
  <circle r="2.8" fill="#e9a92c"/>
}

view Carving() {
  outline = "M50 0C70 0 84 15 84 35C84 46 80 52 82 59C86 70 100 84 100 110C100 132 88 146 82 153L84 160H16L18 153C12 146 0 132 0 110C0 84 14 70 18 59C20 52 16 46 16 35C16 15 30 0 50 0Z"

  <path d={outline} fill="currentColor"/>
  <g fill="none" stroke="#6b3813" stroke-opacity="0.5" stroke-width="1.6">
    <path d="M18 59Q34 73 50 70Q66 73 82 59M50 70q-14 5 -12 15q10 -2 12 -15q14 5 12 15q-10 -2 -12 -15"/>
    <path d="M18 153H82"/>
  </g>
  <ellipse cx="50" cy="118" rx="29" ry="27" fill="#6b3813" fill-opacity="0.22"/>
  <use href="#flower" transform="translate(50 118) scale(1.8)" opacity="0.8"/>
  <path d={outline} fill="url(#roundness)"/>
  <use href="#face" transform="translate(50 35) scale(3.3)"/>
}

pub view DollArt(figure: Figure) {
  <g class.hushed={figure.is_hushed}>
    if figure.doll.paint is some(paint) {
      <OpenDoll figure={figure} paint={paint}/>
    } else {
      <BareDoll figure={figure}/>
    }
  </g>
}

view BareDoll(figure: Figure) {
  (left, top, room) =
    (figure.left, figure.floor - figure.height, max(figure.right - figure.left, 0.0))

  <g style.color={wood_of(figure.place.family).hex}>
    if figure.width < least_detail {
      <rect
        class="sliver"
        x={left}
        y={top}
        width={figure.width}
        height={figure.height}
        rx={figure.width / 2.0}
      />
    } else {
      <rect class="reach" x={left} y={top} width={room} height={figure.height} rx="6"/>
      <rect
        class="trail"
        x={left + figure.width / 2.0}
        y={figure.floor - 2.0}
        width={max(room - figure.width / 2.0 - 3.0, 0.0)}
        height="2"
      />
      <g class="body">
        <use href="#bare-doll" x={left} y={top} width={figure.width} height={figure.height}/>
      </g>
    }
  </g>
}

view OpenDoll(figure: Figure, paint: Paint) {
  (wall, radius) = (figure.wall, figure.head_radius)
  middle = figure.left + figure.width / 2.0
  shoulders = figure.floor - figure.belly_height
  outline = shell_outline(figure)

  <g style.color={paint_color(paint)}>
    <path class="painted" d={outline}/>
    if figure.width >= least_detail {
      if is_dotted(paint) { <path d={outline} fill="url(#dots)"/> }
      <path d={outline} fill="url(#roundness)"/>
      <rect
        class="belly"
        x={figure.left + wall}
        y={shoulders}
        width={figure.width - 2.0 * wall}
        height={figure.belly_height - wall}
        rx={2.0 * wall}
      />
      <use
        href="#face"
        transform="translate({middle} {shoulders - 1.25 * radius}) scale({radius / 10.0})"
      />
      if figure.width > 8.0 * radius {
        for side in [-1, 1] {
          <use
            href="#flower"
            transform="translate({middle + F64(side) * 1.6 * radius} {shoulders - 0.42 * radius}) scale({radius / 34.0})"
          />
        }
      }
    }
  </g>
}

// Goes up the left side, over the shoulder and the head, and down the right.
fn shell_outline(figure: Figure) -> Text {
  (left, right, floor, radius) = (figure.left, figure.right, figure.floor, figure.head_radius)
  middle = (left + right) / 2.0
  corner = 2.5 * figure.wall
  side = floor - figure.belly_height
  neck = floor - figure.belly_height - 0.95 * radius
  ear = neck - 0.35 * radius
  slope = neck + 0.15 * radius
  reach = 0.6 * (middle - 1.35 * radius - left)
  [
    "M{left + corner} {floor}Q{left} {floor} {left} {floor - corner}V{side}",
    "C{left} {slope} {left + reach} {neck} {middle - 1.35 * radius} {neck}",
    "Q{middle - radius} {neck} {middle - radius} {ear}",
    "A{radius} {radius} 0 0 1 {middle + radius} {ear}",
    "Q{middle + radius} {neck} {middle + 1.35 * radius} {neck}",
    "C{right - reach} {neck} {right} {slope} {right} {side}",
    "V{floor - corner}Q{right} {floor} {right - corner} {floor}Z",
  ].join("")
}
