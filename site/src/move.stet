// What the player can do to a house, up to the moment when the house begins to answer.
import ./house { House, is_lift, top_notch }
import ./plan { Jack }

pub type Move = pump(Jack)

pub fn can_make(house: House, move: Move) -> Bool {
  claim result == match move {
    :pump(jack) => house.heights.get(jack) is some(0..=6)
  }

  match move {
    :pump(jack) => jack < house.heights.size and house.heights[jack] < top_notch
  }
}

// The house as the move itself leaves it, before anything cracks, rolls or sinks.
pub fn begin(before: House, move: Move) -> House {
  require can_make(before, move)
  claim is_begun(before, move, result)

  var house = copy before
  match move {
    :pump(jack) => house.heights[jack] += 1
  }

  house
}

// The move has changed the one thing that it names, and nothing else.
pub spec fn is_begun(before: House, move: Move, after: House) -> Bool {
  match move {
    :pump(jack) => is_lift(before, jack, after)
  }
}

// How many notches the move itself raises this jack.
pub fn Move.rise_at(self, jack: Jack) -> Int {
  if self == :pump(jack) { 1 } else { 0 }
}

pub fn as_pumps(jacks: [Jack]) -> List<Move> { jacks.map(jack => Move.pump(jack)) }

pub fn Move.pumped_jack(self) -> Jack? {
  match self {
    :pump(jack) => jack
  }
}
