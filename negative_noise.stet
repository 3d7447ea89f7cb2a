// A remedy for a table's root or logarithm in which fast states' noise has made entries negative.
// It runs on the answer of `apply`, before the repair, and calls `apply` again on nudged tables.
import ./answer { Answer, Function }
import ./fast_states { seldom_stays, states_staying_below }
import ./matfun { apply }
import ./matrix { Matrix }
import ./problem { Problem }
import ./repair { negative_entries, off_diagonal }

// A table from fast rates can be off by about this share of each entry.
const rounding_nudge = 1e-13

// An answer that rounding moves by more than this share of its largest entry isn't settled.
const largest_lift = 1e-6

// Each nudge costs a whole root or logarithm. With no more entries than this, they take seconds.
const nudged_entries = 1_000_000

// If this many nudges fail to raise an entry, it's taken to be truly negative.
const max_misses = 8

// The value of a table's root or logarithm, without the negative entries that are only noise. Those
// go with noise in other entries, so repairing them by themselves would spoil the round trip.
pub fn without_negative_noise(found: Answer, chances: Matrix, function: Function) -> Matrix {
  var value = copy found.value
  for block in found.blocks {
    given = chances.select(block.indexes)
    if states_staying_below(given, seldom_stays).size < 2 { continue }
    value.place(block.indexes, lifted(value.select(block.indexes), given, function))
  }

  value
}

// A way that rounding could move an answer, and the entry that it was used to raise.
data Lift { row: Int, column: Int, direction: Matrix }

// Nudging the table shows a way that its rounding could have moved the answer. Going along that
// raises the lowest entry to zero, and gives the answer for a table that's the same but for noise.
fn lifted(first: Matrix, chances: Matrix, function: Function) -> Matrix {
  limit = largest_lift * first.largest_entry()
  var value = copy first, lifts = List<Lift>(), nudges = 0, misses = 0
  while nudges < max_nudges(chances) and misses < max_misses {
    negatives = negative_entries(off_diagonal(value))
    lowest = negatives.min_by(entry => entry.value) else break
    if lowest.value < -limit { break }

    moved = nudged_answer(copy chances, function, seed: nudges) catch _ { break }
    nudges += 1
    direction = sparing(lifts, moved.minus(first))
    distance = -lowest.value / direction.at(lowest.row, lowest.column)
    next = value.plus(direction, distance)
    if distance.abs() <= 1.0 and next.minus(first).largest_entry() <= limit {
      value = next
      lifts.push(Lift { row: lowest.row, column: lowest.column, direction })
    } else {
      // The nudge may have been unlucky, or one of the raised entries may belong above zero.
      lifts.clear()
      misses += 1
    }
  }

  value
}

fn max_nudges(chances: Matrix) -> Int { nudged_entries / (chances.width * chances.width) }

// Each seed nudges the table in another way.
fn nudged_answer(take chances: Matrix, function: Function, seed: Int) -> Matrix fails Problem {
  chances.shake(rounding_nudge, seed)
  apply(chances, function, largest_lift).value
}

// Turns a direction so that the entries which have been raised already stay at zero.
fn sparing(lifts: [Lift], take direction: Matrix) -> Matrix {
  for lift in lifts {
    share = direction.at(lift.row, lift.column) / lift.direction.at(lift.row, lift.column)
    direction = direction.plus(lift.direction, -share)
  }

  direction
}
