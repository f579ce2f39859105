// What the player can do to a house, up to the moment when the house begins to answer.
import json { Json }
import ./house { House, bedrock, is_jacked, top_notch }
import ./plan { Jack }

pub type Move = pump(Jack) | let_down(Jack) | crib(Jack) | chock(piece: Size) | unchock(piece: Size)
pub Move is Json

pub fn can_make(house: House, move: Move) -> Bool {
  claim result == match move {
    :pump(jack) => house.heights.get(jack) is some(0..=6)
    :let_down(jack) => house.plan.cart is not none and house.heights.get(jack) is some(1..=7)
    :crib(jack) => house.cribs.placed.get(jack) == false and house.cart().cribs > 0
    :chock(piece) => house.chocks.placed.get(piece) == false and house.cart().chocks > 0
    :unchock(piece) => house.chocks.placed.get(piece) == true
  }

  // A house with no cart takes only pumps.
  claim if result and house.plan.cart is none { move is :pump(_) }

  jacks = house.heights.size
  match move {
    :pump(jack) => jack < jacks and house.heights[jack] < top_notch
    :let_down(jack) => house.plan.has_cart() and jack < jacks and house.heights[jack] > bedrock
    :crib(jack) => jack < jacks and not house.cribs.placed[jack] and house.cart().cribs > 0
    :chock(piece) => piece < house.chocks.placed.size
      and not house.chocks.placed[piece]
      and house.cart().chocks > 0
    :unchock(piece) => piece < house.chocks.placed.size and house.chocks.placed[piece]
  }
}

// The house as the move itself leaves it, before anything cracks, rolls or sinks.
pub fn begin(before: House, move: Move) -> House {
  require can_make(before, move)
  claim is_begun(before, move, result)
  claim identical(result.plan, before.plan) and result.cracks == before.cracks

  var house = copy before
  match move {
    :pump(jack) => house.heights[jack] += 1
    :let_down(jack) => house.heights[jack] -= 1
    :crib(jack) => house.cribs.put_in(jack)
    :chock(piece) => house.chocks.put_in(piece)
    :unchock(piece) => house.chocks.pull_out(piece)
  }

  house
}

// The move has changed the one thing that it names, and nothing else.
pub spec fn is_begun(before: House, move: Move, after: House) -> Bool {
  opaque

  match move {
    :pump(jack) => is_jacked(before, jack, 1, after)
    :let_down(jack) => is_jacked(before, jack, -1, after)
    :crib(jack) => is_set(before.cribs.placed, jack, true, after.cribs.placed)
      and identical(after, House { ..before, cribs: after.cribs })
    :chock(piece) => is_set(before.chocks.placed, piece, true, after.chocks.placed)
      and identical(after, House { ..before, chocks: after.chocks })
    :unchock(piece) => is_set(before.chocks.placed, piece, false, after.chocks.placed)
      and identical(after, House { ..before, chocks: after.chocks })
  }
}

spec fn is_set(before: [Bool], place: Int, value: Bool, after: [Bool]) -> Bool {
  after.size == before.size and every other, was in before {
    after[other] == (if other == place { value } else { was })
  }
}

// How many notches the move itself raises this jack.
pub fn Move.rise_at(self, jack: Jack) -> Int {
  match self {
    :pump(pumped) if pumped == jack => 1
    :let_down(lowered) if lowered == jack => -1
    else => 0
  }
}

pub fn as_pumps(jacks: [Jack]) -> List<Move> { jacks.map(jack => Move.pump(jack)) }

pub fn Move.pumped_jack(self) -> Jack? {
  if self is :pump(jack) { jack } else { none }
}
