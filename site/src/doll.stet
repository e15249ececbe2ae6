// What a doll is, and the limits on dolls.

// There are twelve colors, and each comes plain or dotted.
pub const color_count = 12
pub const paint_count = 2 * color_count

pub const max_girth = 9
pub const max_inside = 7

// These two keep a piece small enough to draw, and every fraction in it small enough for an Int.
pub const max_nesting = 8
pub const max_dolls = 1500

pub type Paint = Int where 0 <= it < paint_count
pub type Girth = Int where 1 <= it <= max_girth
pub type Count = Int where 2 <= it <= max_inside

// A doll's paint says what's inside her. One of bare wood is solid, and knocks once.
//
// Her girth is her share of her parent's time. A family's outermost doll has no parent, so her
// girth is the number of bars that she lasts.
pub data Doll { paint: Paint? = none, girth: Girth = 1, is_silent: Bool = false }

pub type Insides = List<Doll> where 2 <= it.size <= max_inside

// The way that a row of dolls is read.
pub type Order = forwards | backwards

// Why a change to the dolls can't be made.
pub table Refusal | reason: Str {
  contains_itself | "No doll can contain itself."
  too_deep        | "Dolls nest only eight deep. The wood can't be carved any thinner."
  too_many_dolls  | "That would put more than 1,500 dolls on the shelves."
  row_too_long    | "A doll holds seven dolls at most."
  row_too_short   | "That would leave one doll, and an open doll holds at least two."
  too_many_shares | "To keep every time exact, a doll would need more than nine shares."
  too_long        | "An outermost doll lasts nine bars at most."
  unknown_paint   | "No doll wears that paint."
  out_of_paint    | "All 24 paints are in use. Paint two dolls alike, or close one."
  too_many_paints | "That would need more than 24 paints. Paint two dolls alike, or close one."
}
