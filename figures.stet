// Rounds a table's chances to a set number of decimals, so that each row still adds up to 1. A
// unit is one in the last decimal, and `whole` is how many of those make 1.
import ./matrix { Matrix }
import ./paths { keeps_zeros_off_diagonal }
import ./problem { Problem }
import ./repair { checked_chances, is_table }

pub type Decimals = Int where 1 <= it <= 12
type Whole = Int where 10 <= it <= 1_000_000_000_000

// Whether each row is made of whole numbers of units, which add up to exactly 1.
pub spec fn has_decimals(chances: Matrix, decimals: Int) -> Bool {
  1 <= decimals <= 12 and every row in chances.rows {
    any units: List<Int> { is_written_as(row, units, 10.pow(decimals)) }
  }
}

spec fn is_written_as(row: [F64], units: [Int], whole: Int) -> Bool {
  units.size == row.size
    and units.sum() == whole
    and every j in 0..row.size { row[j] == F64(units[j]) / F64(whole) }
}

// Whether each figure is less than a unit from its chance.
pub spec fn are_near(figures: Matrix, chances: Matrix, decimals: Int) -> Bool {
  1 <= decimals <= 12
    and figures.rows.size == chances.rows.size
    and figures.width == chances.width
    and every i in 0..chances.rows.size {
      any units: List<Int> {
        is_written_as(figures.rows[i], units, 10.pow(decimals)) and every j in 0..chances.width {
          is_within_a_unit(chances.rows[i][j], units[j], 10.pow(decimals))
        }
      }
    }
}

// Whether units - 1 < chance * whole < units + 1. Rounding can't turn the sign of a `mul_add`.
spec fn is_within_a_unit(chance: F64, units: Int, whole: Int) -> Bool {
  chance.mul_add(F64(whole), -F64(units - 1)) > 0.0
    and chance.mul_add(F64(whole), -F64(units + 1)) < 0.0
}

// The nearest valid table with that many decimals. The chances have to be valid already.
pub fn nearest_figures(chances: Matrix, decimals: Decimals) -> Matrix fails Problem {
  claim if succeeds {
    is_table(result) and keeps_zeros_off_diagonal(chances, result)
  }

  claim if succeeds { has_decimals(result, decimals) }
  claim if succeeds { are_near(result, chances, decimals) }

  whole = 10.pow(decimals)
  var rows = List<List<F64>>()
  for row in chances.rows {
    // Floats hold both numbers exactly, so their quotient is the float nearest to the figure.
    rows.push(apportion(row, whole).map(units => F64(units) / F64(whole)))
  }

  checked_chances(chances.width, rows)
}

// The largest remainder method. Each chance is rounded down, and the units that are left over go
// to those that lost the most. One that lost nothing gets none, so a zero stays zero.
fn apportion(row: [F64], whole: Whole) -> List<Int> fails Problem {
  claim if succeeds { result.size == row.size and result.sum() == whole }
  claim if succeeds {
    every j in 0..row.size { row[j] != 0.0 or result[j] == 0 }
  }

  claim if succeeds {
    every j in 0..row.size { is_within_a_unit(row[j], result[j], whole) }
  }

  var units = row.map(chance => units_in(chance, whole))
  short = largest_first(List.filled_by(row.size, j => excess(row[j], units[j], whole)))
  spare = whole - units.sum()
  if not (0 <= spare <= short.size) { fail :ruined_by_rounding(F64.infinity()) }

  spec floors = units
  for rank in 0..spare {
    invariant every j in 0..row.size {
      units[j] == floors[j] + if short[..rank].has(j) { 1 } else { 0 }
    }

    units[short[rank]] += 1
  }

  units
}

// The columns whose remainders are above zero. In a tie, the earlier one comes first.
fn largest_first(remainders: [F64]) -> List<Int> {
  claim result.all_distinct(j => j)
  claim every j in result { 0 <= j < remainders.size and remainders[j] > 0.0 }

  var columns = List<Int>()
  for j, remainder in remainders {
    if remainder > 0.0 { columns.push(j) }
  }

  columns.sort_by(j => -remainders[j])
  columns
}

// How many full units the chance holds.
fn units_in(chance: F64, whole: Whole) -> Int {
  claim if chance == 0.0 { result == 0 and excess(chance, 0, whole) == 0.0 }
  claim is_within_a_unit(chance, result, whole)
  claim if excess(chance, result, whole) > 0.0 { is_within_a_unit(chance, result + 1, whole) }

  near = (chance * F64(whole)).round().to_int(0, whole) else panic("a chance is from 0 to 1")
  if excess(chance, near, whole) < 0.0 { near - 1 } else { near }
}

// How far the chance is above this many units, in units. Its sign is exact. At 12 decimals, a
// product that was rounded first would leave only four digits to rank the remainders by.
fn excess(chance: F64, units: Int, whole: Int) -> F64 { chance.mul_add(F64(whole), -F64(units)) }
