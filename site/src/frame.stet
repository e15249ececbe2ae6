// The stage's coordinates. Time runs from left to right, and each family has a shelf.
import ./fraction { Fraction }
import ./span { Span }

pub const margin = 22.0
pub const shelf_thickness = 22.0
pub const name_length = 52.0

const headroom = 10.0
const ruler_height = 13.0

// A doll that's partly out of view is cut short this far past the edge.
const overscan = 160.0

// `window` is the time that's in view.
pub data Frame { width: F64, height: F64, shelves: Int, window: Span, loop_bars: Int = 1 }

// This subtracts before it rounds, so that it's right however closely someone looks.
pub fn Frame.x(self, time: Fraction) -> F64 {
  claim never panics

  past_start = i128(time.top) * @window.scale - i128(@window.from) * time.bottom
  @x_of_share(F64(past_start) / F64(i128(@window.to - @window.from) * time.bottom))
}

pub fn Frame.playhead_x(self, bars: F64) -> F64 {
  @x_of_share((bars - @window.start().to_float()) / @window.length().to_float())
}

pub fn Frame.pixels(self, length: Fraction) -> F64 {
  length.to_float() / @window.length().to_float() * (@width - 2.0 * margin)
}

fn Frame.x_of_share(self, share: F64) -> F64 {
  (margin + share * (@width - 2.0 * margin)).clamp(-overscan, @width + overscan)
}

pub fn Frame.shows_moment(self, time: Fraction) -> Bool { 0.0 <= @x(time) <= @width }

// The top of the shelf that a family stands on.
pub fn Frame.shelf_y(self, family: Int) -> F64 {
  @height * F64(family + 1) / F64(@shelves) - shelf_thickness
}

// The middle of a shelf's edge, where each hit has a bead.
pub fn Frame.bead_y(self, family: Int) -> F64 { @shelf_y(family) + shelf_thickness / 2.0 }

pub fn Frame.has_ruler(self) -> Bool { @loop_bars > 1 }

pub fn Frame.room_above_shelf(self) -> F64 {
  @shelf_y(0) - headroom - if @has_ruler() { ruler_height } else { 0.0 }
}

// A shelf's name runs down the right margin, which is past the time that's in view.
pub fn Frame.name_x(self) -> F64 { @width - margin / 2.0 + 1.0 }

pub fn Frame.name_top(self, family: Int) -> F64 { @shelf_y(family) - @room_above_shelf() }
