// Ready-made beaches, each of which shows one thing about voting.
import math { tau }
import random
import ./beach { Beach }
import ./crowd { Cluster, Crowd }
import ./election { Rule }
import ./grid { Column, Point, Row, Spot, X, Y }
import ./lineup { Cart, Flavor, Lineup }

const ring_clusters = 18

// Each seed was picked for a crowd that bears out its story, and the tests check that it does.
pub table Scene | title: Str           | seed: Int {
  three_winners | "Three winners"      | 1
  spoiler       | "The spoiler"        | 2
  middle        | "Race to the middle" | 3
  scatter       | "Scatter or huddle"  | 4
  chase         | "The endless chase"  | 2
  own           | "Your beach"         | 0
  shared        | "Shared with you"    | 0
}

pub fn Scene.story(self) -> Str {
  match self {
    :three_winners => "The same ballots elect a different cart under each rule. Pick up Mint: squeezed in the middle, it has no winning spot at all under a single vote, yet it wins on points."
    :spoiler => "Most people here like Cherry better than Blueberry, but Orange splits their votes. Send Orange home, or hold a runoff, and Cherry wins."
    :middle => "Two carts start in opposite corners. Press Play and they meet in the middle, like two parties courting the same swing voters."
    :scatter => "Press Play, and a single vote drives these five carts apart. Then rewind and play for points, and they huddle in the middle. Compare races shows all three endings at once."
    :chase => "With the crowd in a ring, no spot is safe for long. Press Play, and three carts chase each other around the sand forever."
    :own => "This beach is yours. Paint some sunbathers, set out up to six carts, and see which rule rewards the middle and which the edges."
    :shared => "Someone sent you this beach. Change it as you like, since it's kept apart from your own. If you open another link, this one's link brings it back as you left it."
  }
}

pub fn Scene.beach(self) -> Beach {
  var rng = random.new(@seed), sunbathers: Crowd = []
  for each in clusters(self) { crowd.gather(edit sunbathers, each, edit rng) }
  lineup = Lineup.of(carts(self)) else panic("a scene's carts aren't a lineup")
  Beach { crowd: sunbathers, lineup, rule: :single }
}

fn clusters(scene: Scene) -> List<Cluster> {
  match scene {
    :three_winners => [
      cluster(80, 190, 330, 75, 95), cluster(45, 540, 240, 65, 85), cluster(64, 800, 370, 60, 85),
    ]
    :spoiler => [cluster(80, 220, 310, 80, 95), cluster(111, 720, 300, 85, 125)]
    :middle => [cluster(201, 480, 300, 200, 115)]
    :scatter => [cluster(241, 480, 300, 300, 190)]
    :chase => List.filled_by(ring_clusters, i => on_ring(tau * F64(i) / F64(ring_clusters)))
    :own | :shared => []
  }
}

fn carts(scene: Scene) -> List<Cart> {
  match scene {
    :three_winners => [cart(:blueberry, 8, 13), cart(:mint, 22, 10), cart(:cherry, 31, 14)]
    :spoiler => [cart(:blueberry, 11, 12), cart(:cherry, 28, 9), cart(:orange, 31, 18)]
    :middle => [cart(:blueberry, 2, 21), cart(:cherry, 37, 3)]
    :scatter => [
      cart(:blueberry, 17, 11), cart(:cherry, 20, 9), cart(:mint, 23, 11), cart(:orange, 22, 14),
      cart(:plum, 18, 14),
    ]
    :chase => [cart(:blueberry, 10, 12), cart(:cherry, 30, 12), cart(:mint, 20, 19)]
    :own | :shared => [cart(:blueberry, 10, 12), cart(:cherry, 20, 12), cart(:mint, 30, 12)]
  }
}

fn on_ring(angle: F64) -> Cluster {
  (across, down) = ((330.0 * angle.cos()).to_int_clamped(), (220.0 * angle.sin()).to_int_clamped())
  cluster(10, 480 + across, 300 + down, 30, 26)
}

fn cluster(count: Size, x: X, y: Y, spread_x: Int, spread_y: Int) -> Cluster {
  Cluster { count, center: Point { x, y }, spread_x: F64(spread_x), spread_y: F64(spread_y) }
}

fn cart(flavor: Flavor, column: Column, row: Row) -> Cart {
  Cart { flavor, spot: Spot { column, row } }
}
