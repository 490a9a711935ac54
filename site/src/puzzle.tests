import ./evidence { Report }
import ./samples { charts, report, try_voyage }

// One boat has a choice at the last hour. The fog is whole then and at first, and split between.
const bank = charts(["A1 B1 C1", "A1 B1 D1", "A1 B1 D1", "A1 B1 D1", "A1 B1 C1", "A1 B1 C1 D1"])

fn ending_at(boats: Str) -> Voyage {
  try_voyage(["A1 B1 C1", "A1 B1 D1", "A1 B1 D1", "A1 B1 D1", "A1 B1 C1", boats])
    else panic("it's lawful")
}

const answer = ending_at("A1 B1 C1")
const rival = ending_at("A1 B1 D1")
const silence = report(5, "D1", 0)

fn is_accepted(take reports: List<Report>, take rivals: List<Voyage>) -> Bool {
  Puzzle.checked(Evidence { fog: bank, reports }, answer, rivals) is not none
}

test "a puzzle needs enough reports, all of them true, and none to spare" {
  expect is_accepted([silence], [rival])
  expect not is_accepted([], [])
  expect not is_accepted([report(5, "D1", 1)], [answer])
  expect not is_accepted([silence, report(5, "A1", 2)], [rival, ending_at("B1 C1 D1")])
  expect not is_accepted([silence], [answer])
}

test "two boats that could each have taken the other's square can't be told apart" {
  turned = "B1 A2 F6"
  unclear =
    try_voyage(["A1 B2 F6", turned, turned, turned, turned, turned]) else panic("it's lawful")
  expect not joins_up_one_way(unclear)

  // These two wait side by side, and only the rule against swapping says who is who.
  expect joins_up_one_way(answer)
}
