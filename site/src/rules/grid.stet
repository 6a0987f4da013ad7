// The geometry of the sand. Every coordinate is a whole number, so distances compare exactly, and a
// tie is a real tie and not an accident of rounding.

pub const columns = 40
pub const rows = 25
pub const spot_count = columns * rows
pub const spot_size = 24
pub const width = columns * spot_size
pub const height = rows * spot_size

pub type X = Int where 0 <= it < width
pub type Y = Int where 0 <= it < height
pub type Column = Int where 0 <= it < columns
pub type Row = Int where 0 <= it < rows
pub type SpotIndex = Int where 0 <= it < spot_count
pub type SquaredDistance = Int where 0 <= it <= width * width + height * height

// Anywhere on the sand. Sunbathers lie at points.
pub data Point { x: X, y: Y }

// One square of the grid. Carts stand on spots.
pub data Spot { column: Column, row: Row }

pub const all_spots: List<Spot> = List.filled_by(spot_count, index => Spot.at(index))

pub fn squared_distance(a: Point, b: Point) -> SquaredDistance {
  claim result == (a.x - b.x) * (a.x - b.x) + (a.y - b.y) * (a.y - b.y)

  (across, down) = (a.x - b.x, a.y - b.y)
  across * across + down * down
}

pub fn Point.spot(self) -> Spot {
  claim 24 * result.column <= @x < 24 * (result.column + 1)
  claim 24 * result.row <= @y < 24 * (result.row + 1)

  Spot { column: @x / spot_size, row: @y / spot_size }
}

pub fn Spot.center(self) -> Point {
  claim result.spot() == self
  claim result.x == 24 * @column + 12 and result.y == 24 * @row + 12

  Point { x: @column * spot_size + spot_size / 2, y: @row * spot_size + spot_size / 2 }
}

// Spots are numbered in reading order.
pub fn Spot.index(self) -> SpotIndex {
  claim Spot.at(result) == self

  @row * columns + @column
}

pub fn Spot.at(index: SpotIndex) -> Spot { Spot { column: index % columns, row: index / columns } }

// The spot that's this far away, or none if that's off the sand.
pub fn Spot.shifted(self, across: i8, down: i8) -> Spot? {
  Spot { column: try Column.of(@column + across), row: try Row.of(@row + down) }
}
