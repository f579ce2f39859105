import ./house { Height, House }
import ./job { Job }
import ./plan { Cart, Corner, Piece, Plan, grid_walls, room_jacks }

// Two rooms side by side, on jacks A1 B1 C1 and A2 B2 C2, with a piano in the left one. Every wall
// has the same limit.
pub fn cottage(
  heights: List<Height>,
  piano_corner: Corner = 2,
  strengths: List<Int> = [30, 30, 30, 30, 30, 30],
  limit: Size = 2,
  cart: Cart? = none,
) -> House {
  plan = Plan {
    columns: 3,
    strengths,
    walls: grid_walls(3, 2, _ => limit),
    pieces: [Piece { kind: :piano, jacks: room_jacks(0, 3) }],
    cart,
  }

  House.new(plan, heights, [piano_corner])
}

// Each two neighbors have one wall and no others have any, and each piece's corners go round a
// room.
fn expect_grid(plan: Plan) {
  expect plan.rows() * plan.columns == plan.jack_count()
  for to in 0..plan.jack_count() {
    for from in 0..to {
      distance =
        (plan.column_of(to) - plan.column_of(from)).abs() + plan.row_of(to) - plan.row_of(from)
      expect plan.walls.count(wall => wall.from == from and wall.to == to)
        == if distance == 1 { 1 } else { 0 }
    }
  }

  for piece in plan.pieces {
    (x, y) = (plan.column_of(piece.jacks[0]), plan.row_of(piece.jacks[0]))
    expect piece.jacks.map(jack => (plan.column_of(jack), plan.row_of(jack)))
      == [(x, y), (x + 1, y), (x + 1, y + 1), (x, y + 1)]
  }
}

// What every job has to be, whether it was written by hand or made up.
pub fn expect_sound(job: Job) {
  start = job.start
  expect_grid(start.plan)
  expect not start.is_level() and start.crack_count() == 0
  expect start.plan.walls.all(wall => start.slope(wall).abs() <= wall.limit)
  for jack, load in start.loads() { expect load <= start.plan.strengths[jack] }
  for index, piece in start.plan.pieces {
    expect piece.jacks.all(jack => start.heights[jack] >= start.heights[start.jack_under(index)])
  }

  solved = job.replay(job.solution)
  expect solved.moves == job.solution and solved.stars(job.par()) == 3
}
