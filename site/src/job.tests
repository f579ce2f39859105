import random
import ./helpers { cottage, open_moves }
import ./move { as_pumps }
import ./plan { Cart }
import ./quarry

// C1 is two notches low and C2 is one, so three pumps level it.
const job = Job {
  id: "test",
  title: "Test",
  brief: "",
  paint: :sage,
  start: cottage([3, 3, 1, 3, 3, 2]),
  solution: as_pumps([2, 2, 5]),
}

test "stars are for a level house, whole plaster and par, in that order" {
  expect job.replay(as_pumps([2, 2])).stars(3) == 0
  expect job.replay(as_pumps([2, 2, 5])).stars(3) == 3
  expect job.replay(as_pumps([2, 2, 5])).stars(2) == 2

  // Raising B1 first leaves C1 three notches below it.
  cracked = job.replay(as_pumps([1, 2, 2, 2, 0, 3, 4, 5, 5]))
  expect cracked.house.is_level() and cracked.stars(9) == 1
}

test "a level house takes no more pumps, and a jack that isn't there takes none" {
  expect job.replay(as_pumps([2, 99, 2, 5, 0])).moves == as_pumps([2, 2, 5])
}

test "a footing's depth is the notches that it has lost" {
  soft = Job { ..job, start: cottage([3, 3, 3, 3, 3, 2], strengths: [30, 30, 7, 30, 30, 30]) }
  attempt = soft.replay(as_pumps([2, 2, 0]))
  expect soft.depths(attempt.moves, attempt.house) == [0, 0, 2, 0, 0, 0]
}

const with_cart = Job { ..job, start: cottage([3, 3, 4, 3, 3, 3], cart: Cart { chocks: 1 }) }

test "a jack that's let down leaves its footing where it was" {
  attempt = with_cart.replay([:let_down(0), :let_down(0), :pump(0)])
  expect with_cart.depths(attempt.moves, attempt.house) == [0, 0, 0, 0, 0, 0]
}

test "a chock counts toward par, and a level house is finished with it still in" {
  attempt = with_cart.replay([:chock(0), :let_down(2), :unchock(0)])
  expect attempt.moves == [:chock(0), :let_down(2)]
  expect attempt.stars(2) == 3 and attempt.stars(1) == 2
}

// C1 bears 7 tonnes, and carries 8 when it's a notch above both of its neighbors.
const soft_end = Job {
  ..job,
  start: cottage([2, 1, 1, 1, 1, 1], strengths: [30, 30, 7, 30, 30, 30], cart: Cart { cribs: 2 }),
}

fn moves_without_crib(moves: [Move], jack: Jack) -> List<Move>? {
  attempt = soft_end.replay(moves)
  expect attempt.moves == moves
  attempt.without_crib(jack)?.moves
}

test "only a crib that's there can be taken back, and not from a level house" {
  expect moves_without_crib([:crib(2), :crib(3), :pump(1)], 2) == [:crib(3), :pump(1)]
  expect moves_without_crib([:crib(2)], 3) is none and moves_without_crib([:crib(2)], 99) is none
  expect moves_without_crib([:crib(2), :let_down(0)], 2) is none
}

test "a crib that has held its footing up stays in, even once the load has gone" {
  expect moves_without_crib([:crib(2), :pump(2)], 2) is none
  expect moves_without_crib([:crib(2), :pump(2), :pump(1), :pump(5)], 2) is none

  // Without it, C1 would be on the bedrock too soon for the last of these to be made.
  expect moves_without_crib([:crib(2), :pump(2), :let_down(2), :let_down(2)], 2) is none
}

test "a crib that only put off a sinking was wasted" {
  // Once B1 and C2 are let down, C1 sinks to the bedrock with its crib or without.
  weak = Job {
    ..job,
    start: cottage([2, 1, 0, 1, 1, 1], 3, [30, 30, 4, 30, 30, 30], cart: Cart { cribs: 1 }),
  }

  held = weak.replay([:crib(2), :pump(2)])
  expect held.house.heights[2] == 1 and held.without_crib(2) is none
  sunk = weak.replay([:crib(2), :pump(2), :let_down(1), :let_down(5)])
  expect sunk.house.heights[2] == 0
  expect sunk.without_crib(2)?.moves == [:pump(2), :let_down(1), :let_down(5)]
}

test "in any game, a crib that never bore a load comes back, and nothing else changes" {
  set_time_limit(2m)
  house_job = quarry.jobs.filter(it => it.start.cart().cribs > 0)[each(0..5)]
  var rng = random.new(1), taken = 0, kept = 0
  for _ in 0..150 {
    var attempt = Attempt(house_job), has_borne = house_job.start.heights.map(_ => false)
    for _ in 0..12 {
      move = rng.choice(open_moves(attempt.house)) else panic("there's always a move")
      for beat in attempt.make(move) {
        for jack, load in beat.house.loads() {
          if beat.house.cribs.placed[jack] and load > beat.house.plan.strengths[jack] {
            has_borne[jack] = true
          }
        }
      }
    }

    for jack, is_cribbed in attempt.house.cribs.placed {
      if not is_cribbed or attempt.house.is_level() { continue }
      if attempt.without_crib(jack) is some(after) {
        expect after.moves.size == attempt.moves.size - 1
        expect House { ..after.house, cribs: attempt.house.cribs } == attempt.house
        expect after.house.cart().cribs == attempt.house.cart().cribs + 1
        expect after.house.strength(jack) == attempt.house.strength(jack) - 3
        taken += 1
      } else {
        expect has_borne[jack]
        kept += 1
      }
    }
  }

  expect taken > 0 and kept > 0
}
