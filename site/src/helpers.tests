import ./house { Height, House }
import ./job { Job }
import ./move { Move, can_make }
import ./plan { Cart, Corner, Piece, Plan, grid_walls, room_jacks }
import ./settle { settled }
import ./street

// The job that an address names, for a test that knows there is one.
pub fn job_at(id: Str) -> Job { street.job_named(id) else panic("there's no house {id}") }

// Two rooms side by side, on jacks A1 B1 C1 and A2 B2 C2, with a piano in the left one. Every wall
// has the same limit.
pub fn cottage(
  heights: List<Height>,
  piano_corner: Corner = 2,
  strengths: List<Int> = [30, 30, 30, 30, 30, 30],
  limit: Size = 2,
  cart: Cart? = none,
) -> House {
  plan = Plan {
    columns: 3,
    strengths,
    walls: grid_walls(3, 2, _ => limit),
    pieces: [Piece { kind: :piano, jacks: room_jacks(0, 3) }],
    cart,
  }

  House.new(plan, heights, [piano_corner])
}

// Each two neighbors have one wall and no others have any, and each piece's corners go round a
// room.
fn expect_grid(plan: Plan) {
  expect plan.rows() * plan.columns == plan.jack_count()
  for to in 0..plan.jack_count() {
    for from in 0..to {
      distance =
        (plan.column_of(to) - plan.column_of(from)).abs() + plan.row_of(to) - plan.row_of(from)
      expect plan.walls.count(wall => wall.from == from and wall.to == to)
        == if distance == 1 { 1 } else { 0 }
    }
  }

  for piece in plan.pieces {
    (x, y) = (plan.column_of(piece.jacks[0]), plan.row_of(piece.jacks[0]))
    expect piece.jacks.map(jack => (plan.column_of(jack), plan.row_of(jack)))
      == [(x, y), (x + 1, y), (x + 1, y + 1), (x, y + 1)]
  }
}

// What every job has to be, whether it was written by hand or made up.
pub fn expect_sound(job: Job) {
  start = job.start
  expect_grid(start.plan)
  expect not start.is_level() and start.crack_count() == 0
  expect start.plan.walls.all(wall => start.slope(wall).abs() <= wall.limit)
  for jack, load in start.loads() { expect load <= start.plan.strengths[jack] }
  for index, piece in start.plan.pieces {
    expect piece.jacks.all(jack => start.heights[jack] >= start.heights[start.jack_under(index)])
  }

  solved = job.replay(job.solution)
  expect solved.moves == job.solution and solved.stars(job.par()) == 3
}

// Every move that the house can take now.
pub fn open_moves(house: House) -> List<Move> {
  var moves = List<Move>()
  for jack in 0..house.heights.size { moves.extend([:pump(jack), :let_down(jack), :crib(jack)]) }
  for piece in 0..house.corners.size { moves.extend([:chock(piece), :unchock(piece)]) }

  moves.filter(move => can_make(house, move))
}

// Whether `allowed` moves or fewer, all of which `may_use` accepts, can level the house without a
// crack. It tries every sequence, and gives one up only when the house is out of reach.
pub fn can_level(start: House, allowed: Int, may_use: fn(Move) -> Bool) -> Bool {
  may_sink = List.filled_by(start.heights.size, jack => can_be_overloaded(start.plan, jack))
  var seen = Set.of([start]), frontier: List<House> = [start]
  for left in reverse 0..allowed {
    var next = List<House>()
    for house in frontier {
      for move in open_moves(house) {
        if not may_use(move) { continue }
        after = settled(house, move)
        if after.crack_count() > 0 { continue }
        if after.is_level() { return true }
        if not is_in_reach(after, may_sink, left) or seen.has(after) { continue }
        seen.add(after)
        next.push(after)
      }
    }

    frontier = next
  }

  false
}

// Each notch takes a move, except that a footing may sink for nothing.
fn is_in_reach(house: House, may_sink: [Bool], moves: Int) -> Bool {
  for finish in 0..=7 {
    var notches = 0
    for jack, height in house.heights {
      if height < finish or not may_sink[jack] { notches += (height - finish).abs() }
    }

    if notches <= moves { return true }
  }

  false
}

// With each of its walls at its limit, and every piece that can reach it on top of it.
fn can_be_overloaded(plan: Plan, jack: Int) -> Bool {
  walls = plan.walls.filter(wall => wall.from == jack or wall.to == jack)
  pieces = plan.pieces.filter(piece => piece.jacks.has(jack))
  walls.sum(wall => 3 + wall.limit) + pieces.sum(piece => piece.kind.weight) > plan.strengths[jack]
}
