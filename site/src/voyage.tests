import ./samples { area, fleet, try_voyage }

fn after_one_move(boats: Str) -> Voyage? {
  try_voyage(["A1 B1 F6", boats, boats, boats, boats, boats])
}

test "boats may wait, or follow one another" {
  expect after_one_move("A1 B1 F6") is not none
  expect after_one_move("B1 C1 F5") is not none
}

test "boats may not share, swap, jump or cut a corner" {
  expect after_one_move("B1 B1 F6") is none
  expect after_one_move("B1 A1 F6") is none
  expect after_one_move("A1 D1 F6") is none
  expect after_one_move("A1 B1 E5") is none
}

test "the next positions are exactly those that the rules allow" {
  next = next_fleets(fleet("A1 B1 F6"), area("A1 B1 C1 F6"))
  expect next == [fleet("A1 B1 F6"), fleet("A1 C1 F6"), fleet("B1 C1 F6")]
}

expect fleets_in(area("A1 B1 C1 D1 E1")).size == 10
expect fleets_in(area("A1 B1")).is_empty()
