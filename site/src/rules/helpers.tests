import random
import ./beach { Beach }
import ./election { Rule }
import ./grid { Column, Point, Row, Spot }
import ./lineup { Cart, Flavor, Lineup }

pub fn spot(column: Column, row: Row) -> Spot { Spot { column, row } }

pub fn cart(flavor: Flavor, column: Column, row: Row) -> Cart {
  Cart { flavor, spot: spot(column, row) }
}

pub fn lineup_of(carts: [Cart]) -> Lineup { Lineup.of(carts) else panic("that isn't a lineup") }

// This many sunbathers, all in the middle of one spot.
pub fn group(count: Size, column: Column, row: Row) -> List<Point> {
  List.filled(count, spot(column, row).center())
}

// Generated tests draw on a small patch of coarse points, where ties and crowding are common.
pub type Near = Int where 0 <= it < 6

pub fn crowd_from(places: [(Near, Near)]) -> List<Point> {
  places.map(((x, y)) => Point { x: x * 24 + 12, y: y * 12 })
}

pub fn lineup_from(places: [(Flavor, Near, Near)]) -> Lineup {
  var lineup = lineup_of([cart(:cherry, 1, 1), cart(:orange, 3, 1)])
  for (flavor, column, row) in places {
    placed = cart(flavor, column, row)
    lineup = lineup.added(placed) else lineup.moved(flavor, placed.spot) else lineup
  }

  lineup
}

// Up to nine sunbathers and six carts, anywhere on the sand.
pub fn scattered_beach(rule: Rule, seed: u16) -> Beach {
  var rng = random.new(seed), lineup = lineup_from([])
  crowd = List.filled_by(1 + rng.below(9), _ => Point { x: rng.below(960), y: rng.below(600) })
  for _ in 0..rng.below(12) {
    placed = cart(Flavor.all[rng.below(6)], rng.below(40), rng.below(25))
    lineup = lineup.added(placed) else lineup.moved(placed.flavor, placed.spot) else lineup
  }

  Beach { crowd, lineup, rule }
}
