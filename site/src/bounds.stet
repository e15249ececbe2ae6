// How large the limits on dolls let a piece's numbers grow. The proofs that nothing overflows go
// by these, so they fail if a limit is raised too far.
import ./doll { max_girth, max_inside, max_nesting }
import ./fraction { Fraction }
import ./piece { max_families }

pub const max_shares = max_inside * max_girth
pub const max_loop_bars = Int(max_girth).pow(max_families)
pub const max_bottom = Int(max_shares).pow(max_nesting)
pub const max_top = max_loop_bars * max_bottom

pub spec fn is_in_bounds(time: Fraction) -> Bool {
  time.top <= max_top and time.bottom <= max_bottom
}
