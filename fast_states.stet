// A state that's left quickly and never returned to has a tiny diagonal entry. If a slower state
// lies between two of them, rounding leaves the logarithm's link from one to the other in doubt, by
// about 1e-16 over those entries. That noise mustn't cost the caller an answer that isn't in doubt.
// This module finds such states, and slowing.stet and negative_noise.stet each have a remedy.
import ./blocks
import ./matrix { Matrix }

// A state with more chance of staying than this magnifies rounding too little to count as fast.
pub const seldom_stays = 1e-3

// The states that are never returned to, and whose diagonal entries are positive but less than
// `limit`.
pub fn states_staying_below(square: Matrix, limit: F64) -> List<Int> {
  blocks.groups(square)
    .filter(group => group.size == 1)
    .flatten()
    .filter(i => 0.0 < square.at(i, i) < limit)
}

pub fn largest_stay(square: Matrix) -> F64 {
  List.filled_by(square.width, i => square.at(i, i)).max() else 0.0
}

pub fn has_fast_state(square: Matrix) -> Bool {
  not states_staying_below(square, seldom_stays * largest_stay(square)).is_empty()
}
