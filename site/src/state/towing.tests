// Tows on the page. rules/tow.tests has the choice of where a cart is towed.
import test_tabs { BrowserTab, becomes_true, css, wait }
import ../rules/beach { Beach }
import ../rules/grid { Point, Spot }
import ../rules/helpers { cart, lineup_of, spot }
import ../views/driving {
  click_skip, color, compare, count, findings, headline, open_beach, open_on, saved_beach,
  small_crowd, summary,
}

with test_tabs

fn places(tab: BrowserTab) -> List<Spot> { saved_beach(tab).lineup.carts.map(cart => cart.spot) }

test "stranded carts are towed in their turns, and one Undo or Rewind takes the race back" {
  set_time_limit(2m)
  tab = open_on(:laptop, small_crowd)
  tab.click("One move")
  expect places(tab) == [spot(10, 12), spot(12, 15), spot(30, 12)]
  expect headline(tab) == "Move 1: Cherry was towed. It stays 2nd, and goes from 0 to 1 vote."
  tab.click("One move")
  expect places(tab) == [spot(10, 12), spot(12, 15), spot(12, 16)]
  expect headline(tab) == "Move 2: Mint was towed. It climbs from 3rd to 2nd."
  tab.click("One move")
  expect places(tab) == [spot(10, 13), spot(12, 15), spot(12, 16)]
  expect headline(tab) == "Move 3: Blueberry stays 1st, and goes from 6 to 7 votes."

  tab.click(each("Undo", "Rewind"))
  expect places(tab) == [spot(10, 12), spot(20, 12), spot(30, 12)] and tab.is_disabled("Rewind")
}

test "a move's caption tells of a tow just if it was one, whatever is chosen afterward" {
  (first, then, caption) = each(
    (
      "Small steps",
      "Leaps",
      "Move 1: Cherry was towed. It stays 2nd, and goes from 7 to 8 points.",
    ),
    ("Leaps", "Small steps", "Move 1: Cherry climbs from 2nd to 1st."),
  )

  tab = open_on(:laptop, small_crowd)
  for control in ["Points for rankings", first, "One move", then, "Runoff"] { tab.click(control) }
  expect headline(tab) == caption
}

test "a caption writes both of its scores with commas" {
  set_time_limit(2m)
  crowd = List.filled_by(400, i => Point { x: 12 + 12 * (i % 16), y: 150 + 12 * (i / 16) })
  lineup = lineup_of([
    cart(:blueberry, 25, 12), cart(:cherry, 4, 12), cart(:mint, 39, 0), cart(:orange, 39, 24),
    cart(:plum, 39, 2), cart(:toffee, 39, 22),
  ])

  tab = open_beach(Beach { crowd, lineup, rule: :points }, :laptop)
  tab.click("One move")
  expect headline(tab)
    == "Move 1: Blueberry was towed. It stays 2nd, and goes from 1,600 to 1,602 points."
}

// A search of random beaches found this one, with six sunbathers and six carts in a runoff.
const towed_round = "/#beach=020s0106007j01190259031b04d6056q1q9deb2idlc9i5ik6gh3k7fu33bq"

test "a tow can close a loop, and then the caption is the loop's" {
  set_time_limit(2m)
  tab = open_on(:laptop, towed_round)
  for _ in 0..52 { tab.click("One move") }
  expect places(tab)[1] == spot(2, 13) and not headline(tab).contains("loop")
  tab.click("One move")
  expect places(tab)[1] == spot(4, 17)
  expect headline(tab) == "Move 53: the carts are going round a loop of 9 moves."
}

test "a tow leaves a trail of the cart's color" {
  set_time_limit(2m)
  tab = open_on(:laptop, small_crowd)
  tab.click("One move")
  wait(1s)
  (halfway, beside) = (color(tab, 16.0, 13.5), color(tab, 16.0, 15.5))
  expect halfway.r > 200 and halfway.g < 90 and beside.g > 200
}

test "compared races have their tows, and one can be skipped to its end" {
  set_time_limit(2m)
  tab = open_on(:laptop, small_crowd)
  compare(tab)
  expect summary(tab)[0] == "The carts start 14.0 spots from the middle, and take small steps."
  expect findings(tab) == [
    "1.2 spots from the middle | A loop of 21 moves, found at move 42. | Wins in the loop's 21 positions: | Blueberry 11 | Cherry 7 | Mint 3",
    "1.0 spots from the middle | A loop of 4 moves, found at move 34. | Wins in the loop's 4 positions: | Blueberry 3 | Cherry 1",
    "0.8 spots from the middle | A loop of 6 moves, found at move 20. | Wins in the loop's 6 positions: | Blueberry 4 | Cherry 1 | Mint 1",
  ]

  click_skip(tab, :single)
  expect places(tab) == [spot(6, 12), spot(5, 12), spot(6, 14)]
  expect tab.is_visible("Cherry wins") and count(tab)[0] == "Cherry 3 votes"
}

test "Play tows the carts too, and comes to the loop that the comparison found" {
  set_time_limit(2m)
  tab = open_on(:laptop, small_crowd)
  tab.click("Play")
  expect becomes_true(60s, () => headline(tab).contains("loop"))
  expect headline(tab) == "Move 42: the carts are going round a loop of 21 moves."
  expect places(tab) == [spot(6, 12), spot(5, 12), spot(6, 14)]
}

test "with leaps, nothing is towed" {
  set_time_limit(2m)
  tab = open_on(:laptop, small_crowd)
  for control in ["Leaps", "One move"] { tab.click(control) }
  expect headline(tab) == "Move 1: Cherry climbs from 2nd to 1st."
  tab.click("One move")
  expect places(tab) == [spot(10, 12), spot(9, 12), spot(8, 12)]
}

test "a tow goes to the upper of two spots that are equally near" {
  tab = open_on(:laptop, "/#beach=020a000200f801fu445k44d4")
  tab.click("One move")
  expect places(tab) == [spot(8, 12), spot(10, 9)]
  expect count(tab) == ["Blueberry 1 vote", "Cherry 1 vote"]
}

test "Blueberry is towed level with its rival, and Cherry has to go nearer" {
  (link, blueberry, cherry) = each(
    ("0208000200fu01bd449c", spot(8, 12), spot(5, 9)),
    ("0208000200bd01fu449c", spot(5, 9), spot(7, 12)),
  )

  tab = open_on(:laptop, "/#beach={link}")
  tab.click("One move")
  expect places(tab) == [blueberry, cherry]
}

test "a race settles if there's nowhere to tow a cart, or if it has a vote" {
  (link, cherry) =
    each(("0208000200f501fu449c", spot(30, 12)), ("020c000200f501g3448k44a4qk9c", spot(35, 12)))
  tab = open_on(:laptop, "/#beach={link}")
  tab.click("One move")
  expect headline(tab) == "Settled after 0 moves. No cart can do better with a small step."
  expect places(tab) == [spot(5, 12), cherry] and tab.is_disabled("Undo")
}

test "the help tells of towing" {
  tab = open_on(:laptop, small_crowd)
  tab.click("How it works")
  expect tab.texts(css(".help h3")).has("Towing")
  expect tab.has_text(css(".help"), "stranded when it's nobody's first choice")
}
