// A state that's left quickly and never returned to has a tiny diagonal entry. If a slower state
// lies between two of them, rounding leaves the logarithm's link from one to the other in doubt, by
// about 1e-16 over those entries. That noise mustn't cost the caller an answer that isn't in doubt.
import ./answer { Answer, Function }
import ./blocks
import ./matfun { apply }
import ./matrix { Matrix }
import ./problem { Problem }
import ./rank { noise }
import ./repair { negative_entries, off_diagonal }
import ./square_root { unchecked_root }

// A state has as good as emptied, once a power leaves only this share of it.
const emptied = 1e-10

// What passes through a row of such states can be this many times what stays in one.
const passing_through = 1e3

// This moves an entry that's noise by so much more than rounding did that it can't be missed.
const telling_nudge = 1e-11

// A state with more chance of staying than this magnifies rounding too little to count as fast.
const seldom_stays = 1e-3

// A table from fast rates can be off by about this share of each entry.
const rounding_nudge = 1e-13

// An answer that rounding moves by more than this share of its largest entry isn't settled.
const largest_lift = 1e-6

// Each nudge costs a whole root or logarithm. With no more entries than this, they take seconds.
const nudged_entries = 1_000_000

// If this many nudges fail to raise an entry, it's taken to be truly negative.
const max_misses = 8

// The states that are never returned to, and whose diagonal entries are positive but less than
// `limit`.
fn find(square: Matrix, limit: F64) -> List<Int> {
  blocks.groups(square)
    .filter(group => group.size == 1)
    .flatten()
    .filter(i => 0.0 < square.at(i, i) < limit)
}

fn largest_stay(square: Matrix) -> F64 {
  List.filled_by(square.width, i => square.at(i, i)).max() else 0.0
}

pub fn has_fast_state(square: Matrix) -> Bool {
  not find(square, seldom_stays * largest_stay(square)).is_empty()
}

// A matrix that has the same positive power as this one, to within 1e-7, and far less noise in its
// logarithm. Its fast states are slowed, though they still empty. Returns none if it has no such
// states, or if slowing them would change the power.
pub fn slowed(square: Matrix, exponent: F64) -> Matrix? fails Problem {
  share = min(emptied.pow(1.0 / exponent), noise)
  least = share * largest_stay(square)
  fast = find(square, least)
  if fast.is_empty() { return none }
  changed = Matrix.filled_by(square.width, square.width, (i, j) => {
    if i == j and fast.has(i) { least } else { square.at(i, j) }
  })

  // A round trip can't see this change, but a tiny link between two fast states can make it matter.
  // That would show in any lower power, and square roots give one with no logarithm.
  var nudged = copy square
  nudged.shake(telling_nudge, seed: 0)
  var roots: List<Matrix> = [square, nudged, changed], lower = 1.0
  while lower > min(exponent, 0.5) {
    if not roots.all(root => root.is_finite()) { return none }
    roots = roots.map(root => unchecked_root(root).value)
    lower /= 2.0
  }

  allowed = passing_through * share.pow(lower) * roots[2].largest_entry()
  (doubts, changes) = (roots[1].minus(roots[0]), roots[2].minus(roots[0]))
  for i, row in changes.rows {
    if not is_only_noise(row, doubts.rows[i], allowed) { return none }
  }

  changed
}

// Whether a row's entries have only changed by what's allowed, or by what they're in doubt by.
fn is_only_noise(changes: [F64], doubts: [F64], allowed: F64) -> Bool {
  // Noise multiplies from one fast state to the next, so a row that has some can overflow.
  has_noise = doubts.any(doubt => allowed < doubt.abs() < F64.infinity())
  for j, change in changes {
    is_excused = if doubts[j].is_finite() {
      change.abs() <= allowed + doubts[j].abs()
    } else {
      has_noise
    }

    if not is_excused { return false }
  }

  true
}

// The value of a table's root or logarithm, without the negative entries that are only noise. Those
// go with noise in other entries, so repairing them by themselves would spoil the round trip.
pub fn without_negative_noise(found: Answer, chances: Matrix, function: Function) -> Matrix {
  var value = copy found.value
  for block in found.blocks {
    given = chances.select(block.indexes)
    if find(given, seldom_stays).size < 2 { continue }
    value.place(block.indexes, lifted(value.select(block.indexes), given, function))
  }

  value
}

// A way that rounding could move an answer, and the entry that it was used to raise.
data Lift { row: Int, column: Int, direction: Matrix }

// Nudging the table shows a way that its rounding could have moved the answer. Going along that
// raises the lowest entry to zero, and gives the answer for a table that's the same but for noise.
fn lifted(first: Matrix, chances: Matrix, function: Function) -> Matrix {
  limit = largest_lift * first.largest_entry()
  var value = copy first, lifts = List<Lift>(), misses = 0
  for seed in 0..nudged_entries / (chances.width * chances.width) {
    negatives = negative_entries(off_diagonal(value))
    lowest = negatives.min_by(entry => entry.value) else break
    if lowest.value < -limit { break }

    var nudged = copy chances
    nudged.shake(rounding_nudge, seed)
    var direction = (apply(nudged, function, largest_lift) catch _ { break }).value.minus(first)

    // The entries that have been raised already have to stay at zero.
    for lift in lifts {
      share = direction.at(lift.row, lift.column) / lift.direction.at(lift.row, lift.column)
      direction = direction.plus(lift.direction, -share)
    }

    distance = -lowest.value / direction.at(lowest.row, lowest.column)
    next = value.plus(direction, distance)
    if distance.abs() <= 1.0 and next.minus(first).largest_entry() <= limit {
      value = next
      lifts.push(Lift { row: lowest.row, column: lowest.column, direction })
    } else {
      // The nudge may have been unlucky, or one of those entries may belong above zero.
      lifts.clear()
      misses += 1
      if misses == max_misses { break }
    }
  }

  value
}
