import ./helpers { cottage }
import ./plan { Cart }

fn outcome(house: House, jack: Jack) -> Outcome {
  Outcome.of(house, :pump(jack)) else panic("can't pump")
}

test "a quiet pump says so, and counts the doors that it frees" {
  quiet = outcome(cottage([3, 2, 3, 3, 3, 3], piano_corner: 1), 1)
  expect quiet.forecast() == "If B1 goes up, nothing rolls, sinks or cracks."
  expect quiet.report() == "B1 goes up a notch and 3 doors swing free."
  expect not quiet.does_harm()
}

test "a chain of mishaps is told in order, with each footing once" {
  chain = outcome(cottage([3, 3, 3, 3, 3, 3], strengths: [30, 30, 30, 6, 30, 30]), 4)
  expect chain.forecast()
    == "If B2 goes up, the piano rolls to A2, A2 sinks 2 notches under 9 tonnes and wall A2–B2 cracks."
  expect chain.does_harm() and chain.cracks_wall(5) and not chain.cracks_wall(2)
  expect chain.notches_sunk(3) == 2 and chain.notches_sunk(4) == 0
}

test "a jack that sinks straight back is told as sinking, and frees no door" {
  wasted = outcome(cottage([2, 2, 1, 2, 2, 1], strengths: [30, 30, 6, 30, 30, 30]), 2)
  expect wasted.report() == "C1 goes up a notch and C1 sinks 1 notch under 7 tonnes."
}

fn told(house: House, move: Move) -> List<Text> {
  made = Outcome.of(house, move) else panic("can't be made")
  expect not made.does_harm() and made.notches_sunk(2) == 0
  [made.forecast(), made.report()]
}

test "letting down, cribbing and chocking each have their own words, and are no harm" {
  house = cottage([3, 3, 4, 3, 3, 3], cart: Cart { chocks: 1, cribs: 1 })
  expect told(house, :let_down(2)) == [
    "If C1 is let down, nothing else moves or cracks.",
    "C1 is let down a notch and a door swings free.",
  ]
  expect told(house, :crib(2))
    == ["If C1 is cribbed, nothing else moves or cracks.", "C1 is cribbed to bear 33 tonnes."]
  expect told(house, :chock(0))
    == ["If the piano is chocked, nothing else moves or cracks.", "The piano is chocked on B2."]
  expect told(settled(settled(house, :chock(0)), :pump(4)), :unchock(0)) == [
    "If the piano's chock is pulled, the piano rolls to A2.",
    "The piano's chock is pulled and the piano rolls to A2.",
  ]
}
