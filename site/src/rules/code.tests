import ./helpers { Near, cart, group, lineup_from, lineup_of }

// Links that people have shared have to go on working, so one of each version is written out.
const first_sample = "01" + "0202" + "0101" + "04v7" + "tvin"
const sample = "0208" + "0202" + "0101" + "04v7" + "tvin"

test "a link keeps its meaning" {
  lineup = lineup_of([cart(:cherry, 1, 0), cart(:plum, 39, 24)])
  beach = Beach { crowd: [Point { x: 959, y: 599 }], lineup, rule: :points }
  expect write(beach) == sample and parse(sample) == beach and parse(first_sample) == beach
}

test "a beach reads back as it was written" (
  rule: Rule,
  people: [Point],
  carts: [(Flavor, Near, Near)],
) {
  beach = Beach { crowd: people.first_items(most_sunbathers), lineup: lineup_from(carts), rule }
  expect parse(write(beach)) == beach
}

test "any link is refused if it's cut short, wherever the cut falls" (
  rule: Rule,
  people: [Point],
  carts: [(Flavor, Near, Near)],
) {
  beach = Beach { crowd: people.first_items(most_sunbathers), lineup: lineup_from(carts), rule }
  text = write(beach)
  for end in 0..text.size { expect parse(text[..end]) is none }
}

test "a damaged link is refused" {
  (good, bad) = each(
    ("020201", "030201"),  // no such rule
    ("020201", "020101"),  // one cart
    ("020201", "020901"),  // missing carts
    ("04v7", "01v7"),      // a flavor twice
    ("04v7", "0401"),      // a shared spot
    ("04v7", "04v8"),      // a cart off the sand
    ("tvin", "u0in"),      // a sunbather off the sand
    ("tvin", "tv"),
    ("tvin", "tvi"),
    ("tvin", "tvé"),
  )
  expect parse(each(first_sample, sample).replace(good, bad)) is none
}

test "a link is refused if it's from a later version, or is longer than it says" {
  expect parse("03" + each(first_sample, sample)[2..]) is none
  expect parse(sample + "0000") is none
}

test "a link can't overfill the beach" {
  full = Beach { crowd: group(400, 5, 5), lineup: lineup_from([]), rule: :single }
  expect parse(write(full)) == full

  // These have the right length for 400 and 401 sunbathers, or none at all.
  rest = write(full)[4..]
  expect parse("02p6" + rest) == full and parse("02p8" + rest + "0000") is none
  expect parse("01" + rest) == full and parse("01" + rest + "0000") is none
}

test "no text makes the reader panic" (text: Text) { _ = parse(text) }
