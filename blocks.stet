// Splits a square matrix into independent blocks, and puts results for them back together.
import graph
import ./matrix { Matrix, rise_within }

// Whether `side` puts the indexes in two groups with nothing but zeros between them.
pub spec fn separates(side: [Bool], square: Matrix) -> Bool {
  square.rows.size == side.size and square.width == side.size and every i in 0..side.size {
    every j in 0..side.size { side[i] == side[j] or square.rows[i][j] == 0.0 }
  }
}

// Whether each label is an index that can't be separated from those that have it.
pub spec fn joins_only_linked(labels: [Int], square: Matrix) -> Bool {
  labels.size == square.width
    and (every i in 0..labels.size { 0 <= labels[i] <= i })
    and every side: List<Bool> {
      if separates(side, square) {
        every i in 0..labels.size { side[labels[i]] == side[i] }
      }
    }
}

// Whether there are only zeros between indexes whose labels differ.
pub spec fn keeps_apart(labels: [Int], square: Matrix) -> Bool {
  square.rows.size == labels.size and square.width == labels.size and every i in 0..labels.size {
    every j in 0..labels.size { labels[i] == labels[j] or square.rows[i][j] == 0.0 }
  }
}

// Whether each label is one of the indexes that have it.
spec fn labels_itself(labels: [Int]) -> Bool {
  every i in 0..labels.size {
    0 <= labels[i] < labels.size and labels[labels[i]] == labels[i]
  }
}

// Whether these indexes have nothing but zeros between them and all the others.
pub spec fn is_independent(indexes: [Int], square: Matrix) -> Bool {
  square.is_square() and rise_within(indexes, square.width) and every i in indexes {
    every j in 0..square.width {
      indexes.has(j) or (square.rows[i][j] == 0.0 and square.rows[j][i] == 0.0)
    }
  }
}

pub spec fn is_inseparable(indexes: [Int], square: Matrix) -> Bool {
  rise_within(indexes, square.width) and every side: List<Bool> {
    if separates(side, square) {
      every i in indexes { side[i] == side[indexes[0]] }
    }
  }
}

pub spec fn are_members(indexes: [Int], labels: [Int], wanted: Int) -> Bool {
  rise_within(indexes, labels.size)
    and every i in 0..labels.size { indexes.has(i) == (labels[i] == wanted) }
}

pub spec fn are_all_apart(labels: [Int]) -> Bool {
  every i in 0..labels.size { labels[i] == i }
}

// Gives each index the label of its block, which is the block's smallest index. Two indexes share a
// block if a chain of nonzero entries links them, whichever way those point.
pub fn label(square: Matrix) -> List<Int> {
  require square.is_square()
  claim joins_only_linked(result, square)
  claim keeps_apart(result, square) and labels_itself(result)
  claim if square.is_zero() { are_all_apart(result) }

  var labels = List.filled_by(square.width, i => i)
  for i in 0..square.width {
    for j in 0..square.width {
      // Only linked indexes have been joined.
      invariant joins_only_linked(labels, square)
      invariant every row in 0..i {
        every column in 0..square.width {
          labels[row] == labels[column] or square.rows[row][column] == 0.0
        }
      }

      // Every link that's been seen has joined its two ends, in this row as in those above.
      invariant every column in 0..j {
        labels[i] == labels[column] or square.rows[i][column] == 0.0
      }

      if square.at(i, j) != 0.0 and labels[i] != labels[j] {
        (kept, dropped) = (min(labels[i], labels[j]), max(labels[i], labels[j]))
        labels = labels.map(each => if each == dropped { kept } else { each })
      }
    }
  }

  labels
}

// The indexes that have this label, in rising order.
pub fn members(labels: [Int], wanted: Int) -> List<Int> {
  claim every index in result { 0 <= index < labels.size and labels[index] == wanted }
  claim are_members(result, labels, wanted)
  claim if are_all_apart(labels) and 0 <= wanted < labels.size { result == [wanted] }

  var found = List<Int>()
  for index, each in labels {
    if each == wanted { found.push(index) }
  }

  found
}

// An order of the indexes that makes the matrix as nearly upper triangular as it can be. In that
// order, elimination never exchanges rows across the triangle's steps, so no rounding error leaks
// into a zero below them, such as the chance of leaving an absorbing state.
pub fn triangular_order(square: Matrix) -> List<Int> {
  claim result.size == square.width

  if square.width == 1 { return [0] }
  found = strong_components(square)
  List.filled_by(square.width, i => Int(found.order[square.width - 1 - i]))
}

// The groups of indexes that all lead to each other. No group has a link to an earlier one.
pub fn groups(square: Matrix) -> List<List<Int>> {
  strong_components(square).to_lists().reversed().map(group => group.sorted())
}

// Whether a method takes a block's groups one at a time, or treats the whole block as one. The
// second is seldom as accurate, but it's rounded in another way.
pub type Grouping = by_groups | one_group

// Keeps only the entries that are on a cycle of the links. If those are the matrix's own, its
// eigenvalues depend on no others.
pub fn cycles_only(square: Matrix, links: Matrix) -> Matrix {
  labels = strong_components(links).labels
  Matrix.filled_by(square.width, square.width, (i, j) => {
    if labels[i] == labels[j] { square.at(i, j) } else { 0.0 }
  })
}

fn strong_components(square: Matrix) -> graph.Components {
  links = graph.Graph.of(square.rows, (edit edges, row) => {
    for column, entry in row {
      if entry != 0.0 { edges.add(column) }
    }
  })

  links.strongly_connected_components()
}

// The order that undoes this one.
pub fn inverse_order(order: [Int]) -> List<Int> { order.sorted_indexes((a, b) => a < b) }
