import ./grid { Column, Row, Spot }
import ./lineup { Cart, Flavor, Lineup }

pub fn spot(column: Column, row: Row) -> Spot { Spot { column, row } }

pub fn cart(flavor: Flavor, column: Column, row: Row) -> Cart {
  Cart { flavor, spot: spot(column, row) }
}

pub fn lineup_of(carts: [Cart]) -> Lineup { Lineup.of(carts) else panic("that isn't a lineup") }
