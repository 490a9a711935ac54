import ./samples { charts, names, report }

const moored = "A1 F1 C5"
const fog = charts([moored, moored, moored, moored, moored, "A1 B1 F1 C5"])

test "a report that settles a choice has a rival, which makes the other choice" {
  silence = report(5, "B1", 0)
  found = without(Evidence { fog, reports: [silence] }, silence) else panic("B1 is free")
  expect names(found.boats_at(5)) == "B1 F1 C5"
}

test "a report that only repeats what the fog shows has no rival" {
  (silence, elsewhere) = (report(5, "B1", 0), report(5, "E1", 1))
  expect without(Evidence { fog, reports: [silence, elsewhere] }, elsewhere) is none
}

test "a rival can't put two boats on one square to get through a gap" {
  wide = "A1 B1 C1 D1"
  narrow = charts([wide, wide, "A1 B1", wide, wide, wide])
  expect without(Evidence { fog: narrow, reports: [] }, report(0, "E5", 1)) is none
}
