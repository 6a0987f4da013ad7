// The carts that are on the beach, and where they stand.
import ./grid { Column, Spot }

// Flavors are in alphabetical order, which is the order that settles every tie.
pub table Flavor | label: Str  | color: Literal | bright: Str | pale: Str {
  blueberry      | "Blueberry" | "#2f6bdc"      | "#8fb6fb"   | "#e2e9f3"
  cherry         | "Cherry"    | "#dc2f55"      | "#fb93a6"   | "#fce0d8"
  mint           | "Mint"      | "#0a9c78"      | "#6ddab4"   | "#e0f0d6"
  orange         | "Orange"    | "#ee7a08"      | "#ffb45c"   | "#ffe3b8"
  plum           | "Plum"      | "#9440c8"      | "#cc9df0"   | "#eee1ee"
  toffee         | "Toffee"    | "#70492b"      | "#c29a70"   | "#e6d8c0"
}

pub data Cart { key flavor: Flavor, spot: Spot }

pub const fewest_carts = 2

// There are enough carts for a contest, they're in alphabetical order with no flavor twice, and no
// two share a spot.
pub fn is_lineup(carts: [Cart]) -> Bool {
  fewest_carts <= carts.size <= Flavor.all.size and every later in 0..carts.size {
    every earlier in 0..later {
      Int(carts[earlier].flavor) < Int(carts[later].flavor)
        and carts[earlier].spot != carts[later].spot
    }
  }
}

pub type Lineup { pub readonly carts: List<Cart> }
  claim is_lineup(@carts)

// Returns none unless the carts, in any order, make a lineup.
pub fn Lineup.of(carts: [Cart]) -> Lineup? {
  claim if result is some(lineup) { is_permutation(lineup.carts, carts) }

  sorted = carts.sorted_by(cart => Int(cart.flavor))
  if is_lineup(sorted) { Lineup { carts: sorted } } else { none }
}

pub fn Lineup.spot_of(self, flavor: Flavor) -> Spot? {
  @carts.first_where(cart => cart.flavor == flavor)?.spot
}

pub fn Lineup.position_of(self, flavor: Flavor) -> Int? {
  @carts.find_where(cart => cart.flavor == flavor)
}

pub fn Lineup.has(self, flavor: Flavor) -> Bool { @carts.any(cart => cart.flavor == flavor) }

// The lineup after a cart is put down on a spot, or none if a rival stands there.
pub fn Lineup.moved(self, flavor: Flavor, spot: Spot) -> Lineup? {
  claim (result is none) == any cart in @carts { cart.flavor != flavor and cart.spot == spot }
  claim if result is some(after) {
    after.carts.size == @carts.size and every i, cart in @carts {
      after.carts[i] == if cart.flavor == flavor { Cart { flavor, spot } } else { cart }
    }
  }

  if @carts.any(cart => cart.flavor != flavor and cart.spot == spot) { return none }
  Lineup {
    carts: @carts.map(cart => if cart.flavor == flavor { Cart { flavor, spot } } else { cart }),
  }
}

// Returns none if the flavor is already out, or the spot is taken.
pub fn Lineup.added(self, cart: Cart) -> Lineup? { Lineup.of(@carts + [cart]) }

// Returns none if too few carts would be left.
pub fn Lineup.without(self, flavor: Flavor) -> Lineup? {
  Lineup.of(@carts.filter(cart => cart.flavor != flavor))
}

// A free spot at the back of the beach, for a new cart. There are more of these than there are
// carts.
pub fn Lineup.parking_spot(self) -> Spot {
  columns: [Column] = [20, 16, 24, 12, 28, 8, 32]
  bays = columns.map(column => Spot { column, row: 23 })
  bays.first_where(bay => @carts.all(cart => cart.spot != bay)) else panic("every bay is taken")
}
