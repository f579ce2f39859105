// What builder.stet and yard.stet share. Each picks a house's moves first, and rehearses them where
// nothing can crack or sink. It then makes the soil and the plaster just strong enough for what it
// saw, so there's always a way to three stars.
//
// In all three files, the order of the random draws decides which house a shared address gives. To
// add, drop or move one draw, or to change a number, is to change them all. addresses.tests would
// fail, and says what to do instead.
import random { Rng }
import ./house { Height, House }
import ./move { Move }
import ./plan { Cart, Corner, Furniture, Jack, Piece, Plan, grid_walls, room_jacks }
import ./settle { settled }

// The height at which a made-up house is leveled.
pub const finish: Height = 4

// Firm ground bears this many tonnes more than its share of a level, empty house. It's the margin
// that Crooked Lane has, with 15 at a corner and 18 along a side, and it's drawn as gravel.
const firm_margin = 9

// In a rehearsal, this is every strength and every limit.
const unbreakable = 99

// A house to start from, and moves that level it without a crack.
pub data Draft { start: House, solution: List<Move> }

// A move for each notch between a jack and the finishing height, in a random order.
pub fn shuffled_moves(edit rng: Rng, heights: [Height]) -> List<Move> {
  var moves = List<Move>()
  for jack, height in heights {
    move = if height < finish { Move.pump(jack) } else { Move.let_down(jack) }
    moves.extend(List.filled((finish - height).abs(), move))
  }

  rng.shuffle(edit moves)
  moves
}

// A furnished house that nothing can crack or sink, with each piece in a lowest corner.
pub fn sturdy_house(edit rng: Rng, columns: Size, heights: [Height], cart: Cart? = none) -> House {
  rows = heights.size / columns
  pieces = furnish(edit rng, columns, rows)
  corners = pieces.map(piece => starting_corner(piece, heights))
  walls = grid_walls(columns, rows, _ => unbreakable)
  plan = Plan { columns, strengths: heights.map(_ => unbreakable), walls, pieces, cart }
  House.new(plan, heights, corners)
}

fn furnish(edit rng: Rng, columns: Size, rows: Size) -> List<Piece> {
  var rooms = List<Jack>()
  for jack in 0..columns * (rows - 1) {
    if jack % columns < columns - 1 { rooms.push(jack) }
  }

  rng.shuffle(edit rooms)
  kinds = rng.sample(Furniture.all, min(rooms.size, 2 + rng.below(2)))
  List.filled_by(kinds.size, i => Piece { kind: kinds[i], jacks: room_jacks(rooms[i], columns) })
}

fn starting_corner(piece: Piece, heights: [Height]) -> Corner {
  [0, 1, 2, 3].min_by(corner => heights[piece.jacks[corner]]) else panic("a room has corners")
}

// The plan with the limits that the moves needed, and the most that each jack carried. The plan's
// soil is still unbreakable.
pub data Rehearsal { plan: Plan, peaks: List<Int> }

// No wall's limit is set below the one that it has in `least_limits`.
pub fn rehearse(sturdy: House, moves: [Move], least_limits: [Size]) -> Rehearsal {
  var houses: List<House> = [sturdy]
  for step, move in moves { houses.push(settled(houses[step], move)) }

  var peaks = List.filled(sturdy.heights.size, 0), limits = least_limits.list()
  for house in houses {
    for jack, load in house.loads() { peaks[jack] = max(peaks[jack], load) }
    for index, wall in house.plan.walls {
      limits[index] = max(limits[index], house.slope(wall).abs())
    }
  }

  walls = grid_walls(sturdy.plan.columns, sturdy.plan.rows(), index => limits[index])
  Rehearsal { plan: Plan { ..sturdy.plan, walls }, peaks }
}

// How much more than its share of a level, empty house the jack had to carry.
pub fn Rehearsal.extra_load(self, jack: Jack) -> Int { @peaks[jack] - @plan.level_load(jack) }

pub fn firm_strength(plan: Plan, jack: Jack) -> Int { plan.level_load(jack) + firm_margin }
