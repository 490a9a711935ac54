import ./samples { report, square }

test "each trouble names its own hour and place" {
  expect trouble_text(:too_many_boats(0))
    == "There were only three boats, and you've marked more at 11 pm."
  expect trouble_text(:too_few_squares(5, 2)) == "The chart for 4 am has room for only two boats."
  expect trouble_text(:too_few_squares(0, 0))
    == "Those marks leave no way through the night for any boat."
  expect trouble_text(:stranded(2, square("B5")))
    == "The boat on B5 at 1 am is stranded. No track runs through it."
  expect trouble_text(:crowded_buoy(report(3, "A2", 0)))
    == "At 2 am the buoy at A2–B3 counted no boats, but you've marked more beside it."
  expect trouble_text(:no_passage(1))
    == "The boats can't get from midnight to 1 am without sharing a square."
}
