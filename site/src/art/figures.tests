// A change to any of these moves the tags in a huddle.
test "the room that's kept for each figure is what it covers, out to whole units" {
  expect cart_area == Area { left: -24.0, top: -35.0, right: 24.0, bottom: 17.0 }
  expect crown_area == Area { left: -11.0, top: -49.0, right: 11.0, bottom: -32.0 }
  expect tag_area == Area { left: -14.0, top: -28.0, right: 14.0, bottom: 14.0 }
  expect letter_area == Area { left: -14.0, top: -8.0, right: 2.0, bottom: 8.0 }
  expect pin_area == Area { left: -9.0, top: -9.0, right: 9.0, bottom: 9.0 }
}
