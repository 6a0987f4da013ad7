test "the brush paints only inside its circle, and the eraser takes all of that back" (
  center: Point,
  seed: u8,
) {
  var rng = random.new(seed), crowd = List<Point>()
  for _ in 0..40 { dab(edit crowd, center, edit rng) }
  expect not crowd.is_empty()
  rub_out(edit crowd, center)
  expect crowd.is_empty()
}

test "the eraser spares whoever is outside its circle" {
  var crowd: List<Point> = [Point { x: 148, y: 100 }, Point { x: 149, y: 100 }]
  rub_out(edit crowd, Point { x: 100, y: 100 })
  expect crowd == [Point { x: 149, y: 100 }]
}

test "a towel needs room" {
  var crowd: List<Point> = [Point { x: 100, y: 100 }]
  expect not lay_towel(edit crowd, Point { x: 113, y: 100 })
  expect lay_towel(edit crowd, Point { x: 114, y: 100 })
}

test "the beach fills up" {
  var rng = random.new(1), crowd = List<Point>()
  center = Point { x: 480, y: 300 }
  gather(edit crowd, Cluster { count: 500, center, spread_x: 300.0, spread_y: 200.0 }, edit rng)
  expect crowd.size == 400
}

expect middle([]) is none

expect middle([Point { x: 0, y: 10 }, Point { x: 0, y: 20 }, Point { x: 90, y: 60 }])
  == Point { x: 30, y: 30 }
