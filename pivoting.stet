// Finds the scales in which rows are compared for a pivot, so that an entry isn't chosen merely
// because one state is in nanometers and another in kilometers. They only guide that choice, so
// they can be rough. Sizes are all logarithms here, which can't overflow.
import graph
import ./matrix { Matrix }

const max_balancing_sweeps = 30

// While they're balanced, each row and column has an entry of this magnitude in place of its lead.
// An empty row is then still balanced with its column, whose entries are brought down to that.
const negligible = -64.0

// Zero's magnitude is minus infinity.
pub fn magnitude(x: F64) -> F64 { x.abs().log2() }

// What to take from the magnitudes in each row. Each row is measured against its leading entry, and
// then balanced with the others, so it makes no difference how rows or columns were scaled before.
pub fn row_scales(square: Matrix) -> List<F64> {
  magnitudes = square.rows.map(row => row.map(x => magnitude(x)))
  columns = leading_columns(magnitudes)

  // Only a singular matrix, or one that has overflowed, has a row with no leading entry.
  leads = List.filled_by(square.width, i => {
    lead = magnitudes[i][columns[i]]
    if lead.is_finite() { lead } else { 0.0 }
  })

  units = balancing_units(Matrix.filled_by(square.width, square.width, (i, j) => {
    if i == j { negligible } else { magnitudes[i][columns[j]] - leads[i] }
  }))

  List.filled_by(square.width, i => leads[i] + units[i])
}

// A different column for each row, which together hold the largest term of the determinant.
fn leading_columns(magnitudes: [List<F64>]) -> List<Int> {
  // No float's magnitude is above 1024. Costs are whole numbers, so they count in 256ths.
  costs = magnitudes.flat_map(row => row.map(size => {
    u32(((1024.0 - size) * 256.0).to_int_clamped(0, u32.max_value()))
  }))

  graph.min_cost_assignment(magnitudes.size, magnitudes.size, costs)
    .map(column => Int(column else panic("a square has a column for each row")))
}

// A unit for each index, in which the largest entries of its row and its column are about the same
// size (Osborne's balancing).
fn balancing_units(magnitudes: Matrix) -> List<F64> {
  var units = List.filled(magnitudes.width, 0.0)
  for _ in 0..max_balancing_sweeps {
    var has_changed = false
    for i, row in magnitudes.rows {
      var row_size = magnitude(0.0), column_size = magnitude(0.0)
      for j, size in row {
        row_size = max(row_size, size + units[j])
        column_size = max(column_size, magnitudes.at(j, i) - units[j])
      }

      // An entry that has overflowed gives no finite unit.
      unit = (row_size - column_size) / 2.0
      if unit.is_finite() and (unit - units[i]).abs() > 1.0 {
        units[i] = unit
        has_changed = true
      }
    }

    if not has_changed { break }
  }

  units
}
