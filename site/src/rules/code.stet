// A beach as a short text, for saving it and for sharing it in a link.
//
// The text is a list of numbers below 1024, with two base-32 digits for each: the format's version,
// how many numbers follow, the rule, how many carts there are, each cart's flavor and spot, and
// each sunbather's x and y. The length is there to show when a link has been cut short.
import ./beach { Beach }
import ./crowd { most_sunbathers }
import ./election { Rule }
import ./grid { Point, Spot, SpotIndex, X, Y }
import ./lineup { Cart, Flavor, Lineup }

const version = 2
const digits = "0123456789abcdefghijklmnopqrstuv"

pub fn write(beach: Beach) -> Text {
  var numbers: List<Int> = [Int(beach.rule), beach.lineup.carts.size]
  for cart in beach.lineup.carts { numbers.extend([Int(cart.flavor), cart.spot.index()]) }
  for sunbather in beach.crowd { numbers.extend([sunbather.x, sunbather.y]) }
  numbers = [version, numbers.size] + numbers
  numbers.map(number => "{Char(digits[number / 32])}{Char(digits[number % 32])}").join("")
}

// The text may come from anyone, so this returns none unless it's a beach that the page could hold.
pub fn parse(text: Str) -> Beach? {
  claim never panics

  numbers = try after_header(try numbers_in(text))
  [rule, cart_count, ..] = numbers else return none
  if numbers.size % 2 != 0 { return none }

  var carts = List<Cart>(), crowd = List<Point>()
  for at in 2..numbers.size by 2 {
    (first, second) = (numbers[at], numbers[at + 1])
    if carts.size < cart_count {
      carts.push(Cart {
        flavor: try Flavor.all.get(first),
        spot: Spot.at(try SpotIndex.of(second)),
      })
    } else {
      crowd.push(Point { x: try X.of(first), y: try Y.of(second) })
    }
  }

  if carts.size < cart_count or crowd.size > most_sunbathers { return none }
  Beach { crowd, lineup: try Lineup.of(carts), rule: try Rule.all.get(rule) }
}

// The first version had no length, and people may still have its links and saves.
fn after_header(numbers: [Int]) -> List<Int>? {
  match numbers {
    [1, ..] => numbers[1..].list()
    [2, length, ..] if length == numbers.size - 2 => numbers[2..].list()
    else => none
  }
}

fn numbers_in(text: Str) -> List<Int>? {
  if text.size % 2 != 0 { return none }
  var numbers = List<Int>()
  for at in 0..text.size by 2 {
    numbers.push((try digits.find(text[at])) * 32 + (try digits.find(text[at + 1])))
  }

  numbers
}
