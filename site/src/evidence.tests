import ./samples { charts, names, report, try_voyage }

test "a buoy counts the four squares that it touches" {
  buoy = report(0, "E2", 0).buoy
  expect names(buoy.squares()) == "E2 F2 E3 F3" and buoy.name() == "E2–F3"
  expect all_buoys().size == 25
}

test "evidence allows a voyage that stays in the fog and matches every report" {
  still = "A1 B2 F6"
  sailed = try_voyage([still, still, still, still, still, "A1 C2 F6"]) else panic("it's lawful")
  fog = charts(["A1 B2 C2 F6"; 6])
  expect Evidence { fog, reports: [report(4, "A1", 2), report(5, "A1", 1)] }.allows(sailed)
  expect not Evidence { fog, reports: [report(5, "A1", 2)] }.allows(sailed)
  expect not Evidence { fog: charts([still; 6]), reports: [] }.allows(sailed)
}
