test "the brush paints only inside its circle, and the eraser takes all of that back" (
  center: Point,
  seed: u8,
) {
  var rng = random.new(seed), crowd: Crowd = []
  for _ in 0..40 { dab(edit crowd, center, edit rng) }
  expect not crowd.is_empty()
  rub_out(edit crowd, center)
  expect crowd.is_empty()
}

test "the eraser spares whoever is outside its circle" {
  var crowd: Crowd = [Point { x: 148, y: 100 }, Point { x: 149, y: 100 }]
  rub_out(edit crowd, Point { x: 100, y: 100 })
  expect crowd == [Point { x: 149, y: 100 }]
}

test "a towel needs room" {
  var crowd: Crowd = [Point { x: 100, y: 100 }]
  expect not lay_towel(edit crowd, Point { x: 113, y: 100 })
  expect lay_towel(edit crowd, Point { x: 114, y: 100 })
}

test "the beach fills up" {
  var rng = random.new(1), crowd: Crowd = []
  center = Point { x: 480, y: 300 }
  gather(edit crowd, Cluster { count: 500, center, spread_x: 300.0, spread_y: 200.0 }, edit rng)
  expect crowd.size == 400
}

expect middle([]) is none

expect middle([Point { x: 0, y: 10 }, Point { x: 0, y: 20 }, Point { x: 90, y: 60 }])
  == Point { x: 30, y: 30 }

test "a stroke ends where the pointer is, and has no gap wider than a third of the brush" (
  from: Point,
  to: Point,
) {
  var last = from
  for at in dabs_between(from, to) {
    expect (at.x - last.x).abs() <= 16 and (at.y - last.y).abs() <= 16
    last = at
  }

  expect last == to
}
