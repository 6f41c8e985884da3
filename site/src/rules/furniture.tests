test "every part is convex and goes counterclockwise" {
  for part in each(Furniture.all).parts() {
    for index in 0..part.corners.size {
      edge = part.edge(index)
      expect part.corners.all(corner => (corner - edge.from).dot(edge.outward()) < 1e-9)
    }
  }
}

test "every delivery has the same thirteen pieces, which weigh half a tonne" (seed: Int) {
  pieces = delivery(seed)
  expect pieces.size == 13 and pieces.sum(piece => piece.kilograms) == 510
  expect Furniture.all.all(kind => pieces.has(kind))
}

test "the seed decides the order" { expect delivery(1) != delivery(2) }
