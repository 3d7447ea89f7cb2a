// A remedy for a root or a positive power that a fast state's noise has made fail. A state that the
// power empties anyway can be slowed without changing the answer, and that takes the noise away.
import ./blocks
import ./fast_states { largest_stay, states_staying_below }
import ./matrix { Matrix }
import ./problem { Problem }
import ./rank { noise }
import ./square_root { unchecked_root }

// A state has as good as emptied, once a power leaves only this share of it.
const emptied = 1e-10

// What passes through a row of such states can be this many times what stays in one.
const passing_through = 1e3

// This moves an entry that's noise by so much more than rounding did that it can't be missed.
const telling_nudge = 1e-11

// A matrix that has the same positive power as the block, to within 1e-7, and far less noise in its
// logarithm. It's in triangular order, and its fast states are slowed, though they still empty.
// Returns none if the block has no such states, or if slowing them might change the power.
pub fn find_stand_in(block: Matrix, exponent: F64) -> Matrix? {
  ordered = block.select(blocks.triangular_order(block))
  stand_in = try slowed(ordered, least_share(exponent) * largest_stay(ordered))
  is_safe = have_same_power(ordered, stand_in, exponent) catch _ { false }
  if is_safe { stand_in } else { none }
}

// What a slowed state's diagonal entry is raised to, as a share of the largest one.
fn least_share(exponent: F64) -> F64 { min(emptied.pow(1.0 / exponent), noise) }

// Raises each fast state's diagonal entry to `least`. Returns none if there's none to raise.
fn slowed(square: Matrix, least: F64) -> Matrix? {
  fast = states_staying_below(square, least)
  if fast.is_empty() { return none }
  Matrix.filled_by(square.width, square.width, (i, j) => {
    if i == j and fast.has(i) { least } else { square.at(i, j) }
  })
}

// A round trip can't see the slowing, but a tiny link between two fast states can make it matter.
// That would show in any lower power, and square roots give one with no logarithm. A nudged copy
// shows how far the roots are in doubt anyway. This fails if one of the roots does.
fn have_same_power(square: Matrix, stand_in: Matrix, exponent: F64) -> Bool fails Problem {
  var plain = copy square, nudged = copy square, changed = copy stand_in, lower = 1.0
  nudged.shake(telling_nudge, seed: 0)
  while lower > min(exponent, 0.5) {
    if not (plain.is_finite() and nudged.is_finite() and changed.is_finite()) { return false }
    plain = unchecked_root(plain).value
    nudged = unchecked_root(nudged).value
    changed = unchecked_root(changed).value
    lower /= 2.0
  }

  allowed = passing_through * least_share(exponent).pow(lower) * changed.largest_entry()
  (doubts, changes) = (nudged.minus(plain), changed.minus(plain))
  for i, row in changes.rows {
    if not is_only_noise(row, doubts.rows[i], allowed) { return false }
  }

  true
}

// Whether a row's entries have only changed by what's allowed, or by what they're in doubt by.
fn is_only_noise(changes: [F64], doubts: [F64], allowed: F64) -> Bool {
  // Noise multiplies from one fast state to the next, so a row that has some can overflow.
  has_noise = doubts.any(doubt => allowed < doubt.abs() < F64.infinity())
  for j, change in changes {
    is_excused = if doubts[j].is_finite() {
      change.abs() <= allowed + doubts[j].abs()
    } else {
      has_noise
    }

    if not is_excused { return false }
  }

  true
}
