test "blocks needn't be next to each other, and a link in one direction is enough" {
  labels = label(Matrix([[1, 0, 0, 0], [0, 0, 0, 0], [0, 0, 1, 5], [2, 0, 0, 1]]))
  expect labels == [0, 1, 0, 0]
  expect members(labels, 0) == [0, 2, 3]
}

test "the smallest float is still a link" {
  expect label(Matrix([[1, 5e-324], [0, 1]])) == [0, 0]
  expect label(Matrix([[1, -0.0], [0, 1]])) == [0, 1]
}

test "any matrix is put in an order, and back" (links: [Bool; 25]) {
  square = Matrix.filled_by(5, 5, (i, j) => if links[5 * i + j] { F64(1 + 5 * i + j) } else { 0.0 })
  order = triangular_order(square)
  expect order.sorted() == [0, 1, 2, 3, 4]
  expect square.select(order).select(inverse_order(order)) == square
}

test "a chain is put in triangular order, and back" {
  chain = Matrix([[1, 0, 2], [3, 4, 0], [0, 0, 5]])
  order = triangular_order(chain)
  expect chain.select(order) == Matrix([[4, 3, 0], [0, 1, 2], [0, 0, 5]])
  expect chain.select(order).select(inverse_order(order)) == chain
}
