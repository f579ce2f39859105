// A house as it stands at one moment, and the load that it puts on each jack.
import ./plan { Cart, Corner, Jack, Plan, Wall, wall_weight }
import ./stock { Stock }

// A footing can't sink through the bedrock, and a jack can't be pumped past the end of its travel.
pub const bedrock = 0
pub const top_notch = 7

// How many more tonnes a footing bears once it's cribbed.
pub const crib_strength = 3

pub type Height = Int where bedrock <= it <= top_notch

pub data House {
  plan: Frozen<Plan>,
  // These follow the order of the plan's jacks, pieces and walls.
  heights: List<Height>,
  corners: List<Corner>,
  cracks: List<Bool>,
  // Chocks are placed by piece, and cribs by jack.
  chocks: Stock,
  cribs: Stock,
}
  where heights.size == plan.strengths.size
    and corners.size == plan.pieces.size
    and cracks.size == plan.walls.size
    and chocks.placed.size == plan.pieces.size
    and cribs.placed.size == plan.strengths.size
    and chocks.supply == plan.chock_supply()
    and cribs.supply == plan.crib_supply()

// A house whose plaster is whole, with nothing taken from its cart.
pub fn House.new(take plan: Plan, take heights: List<Height>, take corners: List<Corner>) -> House {
  cracks = List.filled(plan.walls.size, false)
  chocks = Stock(plan.pieces.size, plan.chock_supply())
  cribs = Stock(plan.strengths.size, plan.crib_supply())
  House { plan: Frozen.of(plan), heights, corners, cracks, chocks, cribs }
}

// What's left on the cart.
pub fn House.cart(self) -> Cart {
  // What's in the house and what's on the cart add up to what the house came with.
  spec supply = @plan.cart else Cart {}
  claim result.chocks + @chocks.placed.count(is_chocked => is_chocked) == supply.chocks
  claim result.cribs + @cribs.placed.count(is_cribbed => is_cribbed) == supply.cribs

  Cart { chocks: @chocks.on_cart, cribs: @cribs.on_cart }
}

// The strength that's marked on a footing now.
pub fn House.strength(self, jack: Jack) -> Int {
  claim result == @plan.strengths[jack] + (if @cribs.placed[jack] { 3 } else { 0 })

  @plan.strengths[jack] + @added_strength(jack)
}

pub fn House.added_strength(self, jack: Jack) -> Int {
  if @cribs.placed[jack] { crib_strength } else { 0 }
}

// How much higher the wall's `from` end is than its `to` end.
pub fn House.slope(self, wall: Wall) -> Int { @heights[wall.from] - @heights[wall.to] }

// A door swings free when its wall is square, and is stuck otherwise.
pub fn House.is_square(self, wall: Wall) -> Bool {
  claim result == (@heights[wall.from] == @heights[wall.to])

  @slope(wall) == 0
}

pub fn House.free_door_count(self) -> Size {
  @plan.walls.count(wall => @plan.has_door(wall) and @is_square(wall))
}

// The jack that carries a piece of furniture, which is the one under its corner.
pub fn House.jack_under(self, piece: Size) -> Jack { @plan.pieces[piece].jacks[@corners[piece]] }

// Where to draw a piece, in bays from the back left jack, if it's to be `inset` from two walls.
pub fn House.place_of(self, piece: Size, inset: F64) -> (F64, F64) {
  room = @plan.pieces[piece].jacks[0]
  corner = @corners[piece]
  x = F64(@plan.column_of(room)) + (if corner is 1 | 2 { 1.0 - inset } else { inset })
  y = F64(@plan.row_of(room)) + (if corner is 2 | 3 { 1.0 - inset } else { inset })
  (x, y)
}

// The part of a wall's weight that's on one end, when that end is `rise` notches above the other.
// A level wall is shared equally, and each notch moves a tonne to the higher end, until that has it
// all.
pub fn share(rise: Int) -> Int { (wall_weight / 2 + rise).clamp(0, wall_weight) }

// The load on each jack.
pub fn House.loads(self) -> List<Int> {
  claim result.size == @heights.size
  claim result.sum() == @plan.weight()
  claim every load in result { load >= 0 }
  claim every jack in 0..result.size { result[jack] == load_on(self, jack) }

  var loads = List.filled(@heights.size, 0)
  for index, wall in @plan.walls {
    invariant every jack in 0..loads.size {
      loads[jack] == @plan.walls[..index].sum(done => wall_load(@heights, done, jack))
    }

    loads[wall.from] += share(@slope(wall))
    loads[wall.to] += share(-@slope(wall))
  }

  spec from_walls = loads
  for index, piece in @plan.pieces {
    invariant every jack in 0..loads.size {
      loads[jack]
        == from_walls[jack] + range_list(0, index).sum(done => piece_load(self, done, jack))
    }

    loads[@jack_under(index)] += piece.kind.weight
  }

  loads
}

// What one jack carries: its share of each wall that stands on it, and the furniture above it.
pub spec fn load_on(house: House, jack: Int) -> Int {
  house.plan.walls.sum(wall => wall_load(house.heights, wall, jack))
    + range_list(0, house.corners.size).sum(piece => piece_load(house, piece, jack))
}

spec fn wall_load(heights: [Height], wall: Wall, jack: Int) -> Int {
  if jack != wall.from and jack != wall.to { return 0 }
  other = if jack == wall.from { wall.to } else { wall.from }
  max(0, min(6, 3 + heights[jack] - heights[other]))
}

spec fn piece_load(house: House, index: Int, jack: Int) -> Int {
  piece = house.plan.pieces[index]
  if piece.jacks[house.corners[index]] == jack { piece.kind.weight } else { 0 }
}

pub fn House.is_level(self) -> Bool {
  claim result == every a in @heights {
    every b in @heights { a == b }
  }

  @heights.all(height => height == @heights[0])
}

pub fn House.crack_count(self) -> Size { @cracks.count(is_cracked => is_cracked) }

// One jack has gone up by `rise` notches, and nothing else has changed.
pub spec fn is_jacked(before: House, jack: Jack, rise: Int, after: House) -> Bool {
  jack < before.heights.size
    and identical(before, House { ..after, heights: before.heights })
    and every other in 0..before.heights.size {
      after.heights[other] == before.heights[other] + (if other == jack { rise } else { 0 })
    }
}

// Raising a jack never lightens it, and never adds to the load on another.
pub proof fn lifting_takes_weight(before: House, jack: Jack, after: House) {
  require is_jacked(before, jack, 1, after)
  claim load_on(after, jack) >= load_on(before, jack)
  claim every other in 0..before.heights.size {
    other == jack or load_on(after, other) <= load_on(before, other)
  }

  // A neighbor is lightened, unless the wall between them is too steep for a notch to matter.
  claim every wall in before.plan.walls {
    other = if wall.from == jack { wall.to } else { wall.from }
    if (wall.from == jack or wall.to == jack)
        and -3 <= before.heights[jack] - before.heights[other] < 3 {
      load_on(after, other) < load_on(before, other)
    }
  }
}

// The foreman relies on this to tell which footings can't sink.
pub proof fn no_load_is_heavier(house: House, jack: Jack) {
  require house.plan.heaviest_load(jack) returns _
  require every wall in house.plan.walls { house.slope(wall).abs() <= wall.limit }
  claim load_on(house, jack) <= house.plan.heaviest_load(jack)
}
