import ./helpers { cottage }

fn outcome(house: House, jack: Jack) -> Outcome {
  Outcome.of(house, :pump(jack)) else panic("can't pump")
}

test "a quiet pump says so, and counts the doors that it frees" {
  quiet = outcome(cottage([3, 2, 3, 3, 3, 3], piano_corner: 1), 1)
  expect quiet.forecast() == "If B1 goes up, nothing rolls, sinks or cracks."
  expect quiet.report() == "B1 goes up a notch and 3 doors swing free."
  expect not quiet.does_harm()
}

test "a chain of mishaps is told in order, with each footing once" {
  chain = outcome(cottage([3, 3, 3, 3, 3, 3], strengths: [30, 30, 30, 6, 30, 30]), 4)
  expect chain.forecast()
    == "If B2 goes up, the piano rolls to A2, A2 sinks 2 notches under 9 tonnes and wall A2–B2 cracks."
  expect chain.does_harm() and chain.cracks_wall(5) and not chain.cracks_wall(2)
  expect chain.notches_sunk(3) == 2 and chain.notches_sunk(4) == 0
}

test "a jack that sinks straight back is told as sinking, and frees no door" {
  wasted = outcome(cottage([2, 2, 1, 2, 2, 1], strengths: [30, 30, 6, 30, 30, 30]), 2)
  expect wasted.report() == "C1 goes up a notch and C1 sinks 1 notch under 7 tonnes."
}
