// Painting sunbathers onto the sand, and rubbing them out.
import math { tau }
import random { Rng }
import ./grid { Point, X, Y, squared_distance }

// Every spot is forecast on each stroke of the brush, and this many keeps that quick.
pub const most_sunbathers = 400
pub const brush_radius = 48

// Passing this limit would panic, and painting and reading a link are proved never to.
pub type Crowd = List<Point> where it.size <= most_sunbathers

// Towels may touch, but none can hide another.
const elbow_room = 14

// Returns false if the beach is full, or someone is in the way.
pub fn lay_towel(edit crowd: Crowd, place: Point) -> ignorable Bool {
  spec has_room = every other in old crowd { squared_distance(place, other) >= 14 * 14 }
  claim never panics
  claim result == ((old crowd).size < 400 and has_room)
  claim crowd == if result { old crowd + [place] } else { old crowd }

  is_taken = crowd.any(other => squared_distance(place, other) < elbow_room * elbow_room)
  if is_taken or crowd.size >= most_sunbathers { return false }
  crowd.push(place)
  true
}

// One dab of the brush brings a few sunbathers, or fewer where it's already crowded.
pub fn dab(edit crowd: Crowd, center: Point, edit rng: Rng) {
  claim never panics
  claim crowd.size >= (old crowd).size and crowd[..(old crowd).size] == old crowd

  for _ in 0..3 {
    (angle, distance) = (tau * rng.float(), F64(brush_radius) * rng.float().sqrt())
    if offset(center, distance * angle.cos(), distance * angle.sin()) is some(place) {
      lay_towel(edit crowd, place)
    }
  }
}

pub fn rub_out(edit crowd: Crowd, center: Point) {
  claim never panics
  claim crowd == (old crowd).filter(sunbather => squared_distance(sunbather, center) > 48 * 48)

  crowd.retain(sunbather => squared_distance(sunbather, center) > brush_radius * brush_radius)
}

// Where to use the brush as it goes from one point to another, so that a quick stroke has no gaps.
pub fn dabs_between(from: Point, to: Point) -> List<Point> {
  count = max((to.x - from.x).abs(), (to.y - from.y).abs()).ceil_div(brush_radius / 3)
  List.filled_by(count, i => Point {
    x: from.x + (to.x - from.x) * (i + 1) / count,
    y: from.y + (to.y - from.y) * (i + 1) / count,
  })
}

pub fn nearest(crowd: [Point], to: Point) -> Point? {
  crowd.min_by(sunbather => squared_distance(sunbather, to))
}

// A group that thins out from its center. The spreads are standard deviations.
pub data Cluster { count: Size, center: Point, spread_x: F64, spread_y: F64 }

pub fn gather(edit crowd: Crowd, cluster: Cluster, edit rng: Rng) {
  wanted = crowd.size + cluster.count
  for _ in 0..cluster.count * 50 {
    if crowd.size == wanted { return }
    (across, down) = (cluster.spread_x * rng.normal(), cluster.spread_y * rng.normal())
    if offset(cluster.center, across, down) is some(place) { lay_towel(edit crowd, place) }
  }
}

// The average of everyone's position.
pub fn middle(crowd: [Point]) -> Point? {
  if crowd.is_empty() { return none }
  Point { x: crowd.sum(it => Int(it.x)) / crowd.size, y: crowd.sum(it => Int(it.y)) / crowd.size }
}

// Returns none if that's off the sand.
fn offset(from: Point, across: F64, down: F64) -> Point? {
  Point { x: try X.of(from.x + (try across.to_int())), y: try Y.of(from.y + (try down.to_int())) }
}
