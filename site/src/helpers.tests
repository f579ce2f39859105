import ./house { Height, House }
import ./plan { Corner, Piece, Plan, grid_walls, room_jacks }

// Two rooms side by side, on jacks A1 B1 C1 and A2 B2 C2, with a piano in the left one. Every wall
// has the same limit.
pub fn cottage(
  heights: List<Height>,
  piano_corner: Corner = 2,
  strengths: List<Int> = [30, 30, 30, 30, 30, 30],
  limit: Size = 2,
) -> House {
  plan = Plan {
    columns: 3,
    strengths,
    walls: grid_walls(3, 2, _ => limit),
    pieces: [Piece { kind: :piano, jacks: room_jacks(0, 3) }],
  }

  House { plan: Frozen.of(plan), heights, corners: [piano_corner], cracks: List.filled(7, false) }
}
