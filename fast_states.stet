// A state that's left quickly and never returned to has a tiny diagonal entry. If a slower state
// lies between two of them, rounding leaves the logarithm's link from one to the other in doubt, by
// about 1e-16 over those entries. That noise mustn't cost the caller an answer that isn't in doubt.
import ./blocks
import ./matrix { Matrix }
import ./problem { Problem }
import ./rank { noise }
import ./square_root { unchecked_root }

// A state has as good as emptied, once a power leaves only this share of it.
const emptied = 1e-10

// What passes through a row of such states can be this many times what stays in one.
const passing_through = 1e3

// This moves an entry that's noise by so much more than rounding did that it can't be missed.
const telling_nudge = 1e-11

// The states that are never returned to, and whose diagonal entries are less than `limit`.
fn find(square: Matrix, limit: F64) -> List<Int> {
  blocks.groups(square)
    .filter(group => group.size == 1)
    .flatten()
    .filter(i => square.at(i, i) < limit)
}

// A matrix that has the same positive power as this one, to within 1e-7, and far less noise in its
// logarithm. Its fast states are slowed, though they still empty. Returns none if it has no such
// states, or if slowing them would change the power.
pub fn slowed(square: Matrix, exponent: F64) -> Matrix? fails Problem {
  share = min(emptied.pow(1.0 / exponent), noise)
  least = share * (List.filled_by(square.width, i => square.at(i, i)).max() else 0.0)
  fast = find(square, least)
  if fast.is_empty() { return none }
  changed = Matrix.filled_by(square.width, square.width, (i, j) => {
    if i == j and fast.has(i) { least } else { square.at(i, j) }
  })

  // A round trip can't see this change, but a tiny link between two fast states can make it matter.
  // That would show in any lower power, and square roots give one with no logarithm.
  var nudged = copy square
  nudged.shake(telling_nudge, seed: 0)
  var roots: List<Matrix> = [square, nudged, changed], lower = 1.0
  while lower > min(exponent, 0.5) {
    if not roots.all(root => root.is_finite()) { return none }
    roots = roots.map(root => unchecked_root(root).value)
    lower /= 2.0
  }

  allowed = passing_through * share.pow(lower) * roots[2].largest_entry()
  (doubts, changes) = (roots[1].minus(roots[0]), roots[2].minus(roots[0]))
  for i, row in changes.rows {
    if not is_only_noise(row, doubts.rows[i], allowed) { return none }
  }

  changed
}

// Whether a row's entries have only changed by what's allowed, or by what they're in doubt by.
fn is_only_noise(changes: [F64], doubts: [F64], allowed: F64) -> Bool {
  // Noise multiplies from one fast state to the next, so a row that has some can overflow.
  has_noise = doubts.any(doubt => allowed < doubt.abs() < F64.infinity())
  for j, change in changes {
    is_excused = if doubts[j].is_finite() {
      change.abs() <= allowed + doubts[j].abs()
    } else {
      has_noise
    }

    if not is_excused { return false }
  }

  true
}
