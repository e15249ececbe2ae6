// What's marked on the stage: a bead for each hit, the threads between beads, and the warnings.
import ./frame { Frame, margin, name_length, shelf_thickness }
import ./player
import ./score { Score }
import ./threads { Thread }
import ./timeline { Hit }

pub view Marks(score: Score, frame: Frame) {
  <g class="marks">
    <pattern
      id="hatching"
      width="8"
      height="8"
      patternUnits="userSpaceOnUse"
      patternTransform="rotate(45)"
    >
      <rect width="4" height="8"/>
    </pattern>
    <Buzzes score={score} frame={frame}/>
    for i, thread in score.threads key i {
      if frame.shows_moment(thread.time) { <Strand thread={thread} frame={frame}/> }
    }
    <Beads score={score} frame={frame}/>
  </g>
}

// Marks shrink where hits are crowded, so that they don't hide the dolls or the hatching.
fn fineness(hit: Hit, frame: Frame) -> F64 { (frame.pixels(hit.length) / 14.0).clamp(0.3, 1.0) }

view Buzzes(score: Score, frame: Frame) {
  for i, buzz in score.buzzes key i {
    for j, stretch in buzz.stretches key j {
      left = frame.x(stretch.from)
      <rect
        class="buzz"
        x={left}
        y={frame.shelf_y(buzz.first.family)}
        width={max(frame.x(stretch.to) - left, 1.0)}
        height={shelf_thickness}
        fill="url(#hatching)"
      />
    }
  }
}

// A band across every shelf, with a solid top. It goes behind the dolls, the beads and the threads.
pub view TooFastTogether(score: Score, frame: Frame) {
  <g class="marks">
    for i, stretch in score.too_fast_together.flat_map(it => it.stretches) key i {
      left = frame.x(stretch.from)
      width = max(frame.x(stretch.to) - left, 2.0)
      <g class="together">
        <rect x={left} width={width} height={frame.height} opacity="0.25"/>
        <rect x={left} width={width} height="3"/>
      </g>
    }
  </g>
}

// A thread from the top shelf to the bottom one breaks off around the middle shelf, so that it
// never seems to pass through a bead that it doesn't join. In a close look a thread can be in the
// margin, and there it breaks off around the shelves' names too.
fn breaks(frame: Frame, x: F64, upper: Int, lower: Int) -> List<(F64, F64)> {
  var found = List<(F64, F64)>()
  for family in upper + 1..=lower {
    (name, bead) = (frame.name_top(family), frame.bead_y(family))
    if x > frame.width - margin { found.push((name, name + name_length)) }
    if family < lower { found.push((bead - shelf_thickness, bead + shelf_thickness)) }
  }

  found
}

view Strand(thread: Thread, frame: Frame) {
  live is_plucked = thread.hits.all(hit => player.sounding.has(hit.place))

  x = frame.x(thread.time).to_fixed(1)

  for i in 1..thread.hits.size {
    (upper, lower) = (thread.hits[i - 1].place.family, thread.hits[i].place.family)
    gaps = breaks(frame, frame.x(thread.time), upper, lower).map(((from, to)) => "V{from}M{x} {to}")
    <path
      class="thread"
      stroke-width={1.5 * fineness(thread.hits[i], frame)}
      class.plucked={@is_plucked}
      d="M{x} {frame.bead_y(upper)}{gaps.join("")}V{frame.bead_y(lower)}"
    />
  }
}

view Beads(score: Score, frame: Frame) {
  live near_misses = Set.of(score.near_misses)

  for family, track in score.tracks key family {
    for i, hit in track.hits key i {
      if not frame.shows_moment(hit.time) { continue }
      (is_threaded, is_near) = (score.threaded.has(hit.place), @near_misses.has(hit.place))
      <circle
        class="bead"
        stroke-width={2.0 * fineness(hit, frame)}
        class.threaded={is_threaded}
        class.near={is_near}
        cx={frame.x(hit.time).to_fixed(1)}
        cy={frame.bead_y(family)}
        r={fineness(hit, frame) * if is_threaded or is_near { 5.0 } else { 3.0 }}
      />
    }
  }
}
