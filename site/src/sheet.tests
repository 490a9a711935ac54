import ./samples { area, charts, square, try_voyage }

const channel = charts(["A1 B1 C1 D1 E1 F1"; 6])

fn looks(sheet: Sheet, name: Str) -> List<Look> {
  List.filled_by(6, hour => Survey.of(channel, sheet).look(hour, square(name)))
}

test "a square says which way its cross was carried, and comes back when that's rubbed out" {
  var sheet = Sheet {}
  sheet.write(2, area("A1 B1 C1"), :cross)
  expect looks(sheet, "A1") == [:no_way_out, :no_way_out, :cross, :no_way_in, :no_way_in, :fog]
  expect looks(sheet, "B1") == [:fog, :no_way_out, :cross, :no_way_in, :fog, :fog]
  expect looks(sheet, "A2") == [:water; 6]

  sheet.write(2, area("B1"), none)
  expect looks(sheet, "A1") == [:fog, :fog, :cross, :fog, :fog, :fog]
}

test "a third boat clears the rest of its chart, and that's carried too" {
  var sheet = Sheet {}
  sheet.write(0, area("A1 B1"), :boat)
  expect looks(sheet, "F1") == [:fog; 6]
  sheet.write(0, area("C1"), :boat)
  expect looks(sheet, "F1") == [:spare, :no_way_in, :no_way_in, :fog, :fog, :fog]
}

test "a boat is stranded when its way out is crossed" {
  var sheet = Sheet {}
  sheet.write(0, area("A1"), :boat)
  sheet.write(1, area("A1 B1"), :cross)
  expect looks(sheet, "A1")[0] == :stranded
}

test "a night is solved by boats alone or by crosses alone, but not with a stray boat" {
  answer = try_voyage(["A1 B1 C1"; 6]) else panic("it's lawful")
  (truth, rest) = (charts(["A1 B1 C1"; 6]), charts(["D1 E1 F1"; 6]))
  expect not Survey.of(channel, Sheet {}).is_solved(answer)
  expect Survey.of(channel, Sheet { boats: truth }).is_solved(answer)
  expect Survey.of(channel, Sheet { crosses: rest }).is_solved(answer)
  expect not Survey.of(channel, Sheet { boats: rest }).is_solved(answer)

  var stray = Sheet { crosses: rest }
  stray.write(3, area("F1"), :boat)
  expect not Survey.of(channel, stray).is_solved(answer)
}
