expect squared_distance(Point { x: 10, y: 20 }, Point { x: 13, y: 16 }) == 25
expect Spot { column: 2, row: 1 }.center() == Point { x: 60, y: 36 }
expect Point { x: 959, y: 599 }.spot() == Spot { column: 39, row: 24 }
expect Spot { column: 3, row: 2 }.index() == 83

test "a shift stops at the edge of the sand" {
  corner = Spot { column: 0, row: 24 }
  expect corner.shifted(1, -1) == Spot { column: 1, row: 23 }
  expect corner.shifted(-1, 0) is none and corner.shifted(0, 1) is none
}
