import ./samples { charts, names }

test "a bank has to start whole, come apart and end whole" {
  (whole, apart) = ("A1 B1 C1", "A1 C1")
  expect splits_and_rejoins(charts([whole, whole, apart, whole, whole, whole]))
  expect not splits_and_rejoins(charts([whole; 6]))
  expect not splits_and_rejoins(charts([apart, whole, whole, whole, whole, whole]))
  expect not splits_and_rejoins(charts([whole, whole, apart, apart, apart, apart]))
}

test "a new bank has no dead ends, and moves during the night" (seed: u32) {
  var rng = random.new(seed)
  fog = roll_in(edit rng, 12)
  expect carry.both_ways(fog) == fog
  expect fog.all(bank => bank.size() <= 12) and fog[0] != fog[5]
}

test "most banks split and rejoin" {
  var rng = random.new(1)
  expect List.filled_by(100, _ => roll_in(edit rng, 12)).count(splits_and_rejoins) > 50
}

test "land is where there's never any fog" {
  land = land_around(charts(["A1", "A1", "B1", "B1", "B2", "B2"]))
  expect names(everywhere.minus(land)) == "A1 B1 B2"
}
