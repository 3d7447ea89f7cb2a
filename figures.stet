// Rounds a table's chances to a set number of decimals, so that each row still adds up to 1. A
// unit is one in the last decimal, and `whole` is how many of those make 1.
import ./matrix { Matrix }
import ./problem { Problem }
import ./repair { checked_chances }

pub type Decimals = Int where 1 <= it <= 12

// The nearest valid table with that many decimals. The chances have to be valid already.
pub fn nearest_figures(chances: Matrix, decimals: Decimals) -> Matrix fails Problem {
  whole = 10.pow(decimals)
  var rows = List<List<F64>>()
  for row in chances.rows {
    // Floats hold both numbers exactly, so their quotient is the float nearest to the figure.
    rows.push(apportion(row, whole).map(units => F64(units) / F64(whole)))
  }

  checked_chances(chances.width, rows)
}

// The largest remainder method. Each chance is rounded down, and the units that are left over go
// to those that lost the most. One that lost nothing gets none, so a zero stays zero.
fn apportion(row: [F64], whole: Int) -> List<Int> fails Problem {
  var units = row.map(chance => units_in(chance, whole))
  var short = List<Int>()
  for j, chance in row {
    if excess(chance, units[j], whole) > 0.0 { short.push(j) }
  }

  spare = whole - units.sum()
  if not (0 <= spare <= short.size) { fail :ruined_by_rounding(F64.infinity()) }
  short.sort_by(j => -excess(row[j], units[j], whole))
  for j in short[..spare] { units[j] += 1 }
  units
}

// How many full units the chance holds.
fn units_in(chance: F64, whole: Int) -> Int {
  near = (chance * F64(whole)).round().to_int() else panic("a chance is from 0 to 1")
  if excess(chance, near, whole) < 0.0 { near - 1 } else { near }
}

// How far the chance is above this many units, in units. Its sign is exact. At 12 decimals, a
// product that was rounded first would leave only four digits to rank the remainders by.
fn excess(chance: F64, units: Int, whole: Int) -> F64 { chance.mul_add(F64(whole), -F64(units)) }
