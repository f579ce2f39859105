import ./helpers { cottage }
import ./move { as_pumps }
import ./plan { Cart }

// C1 is two notches low and C2 is one, so three pumps level it.
const job = Job {
  id: "test",
  title: "Test",
  brief: "",
  paint: :sage,
  start: cottage([3, 3, 1, 3, 3, 2]),
  solution: as_pumps([2, 2, 5]),
}

test "stars are for a level house, whole plaster and par, in that order" {
  expect job.replay(as_pumps([2, 2])).stars(3) == 0
  expect job.replay(as_pumps([2, 2, 5])).stars(3) == 3
  expect job.replay(as_pumps([2, 2, 5])).stars(2) == 2

  // Raising B1 first leaves C1 three notches below it.
  cracked = job.replay(as_pumps([1, 2, 2, 2, 0, 3, 4, 5, 5]))
  expect cracked.house.is_level() and cracked.stars(9) == 1
}

test "a level house takes no more pumps, and a jack that isn't there takes none" {
  expect job.replay(as_pumps([2, 99, 2, 5, 0])).moves == as_pumps([2, 2, 5])
}

test "a footing's depth is the notches that it has lost" {
  soft = Job { ..job, start: cottage([3, 3, 3, 3, 3, 2], strengths: [30, 30, 7, 30, 30, 30]) }
  attempt = soft.replay(as_pumps([2, 2, 0]))
  expect soft.depths(attempt.moves, attempt.house) == [0, 0, 2, 0, 0, 0]
}

const with_cart = Job { ..job, start: cottage([3, 3, 4, 3, 3, 3], cart: Cart { chocks: 1 }) }

test "a jack that's let down leaves its footing where it was" {
  attempt = with_cart.replay([:let_down(0), :let_down(0), :pump(0)])
  expect with_cart.depths(attempt.moves, attempt.house) == [0, 0, 0, 0, 0, 0]
}

test "a chock counts toward par, and a level house is finished with it still in" {
  attempt = with_cart.replay([:chock(0), :let_down(2), :unchock(0)])
  expect attempt.moves == [:chock(0), :let_down(2)]
  expect attempt.stars(2) == 3 and attempt.stars(1) == 2
}
