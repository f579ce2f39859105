// A job in a form that's easy to write by hand.
import ./house { Height, House }
import ./job { Job, Paint }
import ./move { Move }
import ./plan { Cart, Corner, Furniture, Jack, Piece, Plan, grid_walls, jack_name, room_jacks }

// The numbers come in rows, as on the plan.
pub data Survey {
  id: Text,
  title: Text,
  brief: Text,
  paint: Paint,
  heights: List<List<Height>>,
  strengths: List<List<Int>>,
  // Rows of walls that run from side to side alternate with rows that run from back to front.
  limits: List<List<Size>>,
  // Each piece, the jack at the back left of its room, and the jack that it starts above.
  furniture: List<(Furniture, Text, Text)>,
  cart: Cart? = none,
  // Moves such as "A1 down:B1 crib:C1 chock:piano pull:piano", where a jack alone is a pump.
  solution: Text,
}

pub fn Survey.job(self) -> Job {
  columns = @heights[0].size
  var pieces = List<Piece>(), corners = List<Corner>()
  for (kind, room, above) in @furniture {
    jacks = room_jacks(@jack_named(room), columns)
    pieces.push(Piece { kind, jacks })
    corners.push(jacks.find(@jack_named(above)) else panic("{above} isn't in room {room}"))
  }

  limits = @limits.flat_map(row => row)
  walls = grid_walls(columns, @heights.size, index => limits[index])
  plan = Plan { columns, strengths: @strengths.flat_map(row => row), walls, pieces, cart: @cart }
  start = House.new(plan, @heights.flat_map(row => row), corners)
  Job { id: @id, title: @title, brief: @brief, paint: @paint, start, solution: @moves() }
}

fn Survey.moves(self) -> List<Move> {
  @solution.words().list().map(word => match word.cut(':') {
    (name, none) => Move.pump(@jack_named(name))
    ("down", some(name)) => Move.let_down(@jack_named(name))
    ("crib", some(name)) => Move.crib(@jack_named(name))
    ("chock", some(label)) => Move.chock(@piece_named(label))
    ("pull", some(label)) => Move.unchock(@piece_named(label))
    else => panic("there's no move {word}")
  })
}

fn Survey.piece_named(self, label: Str) -> Size {
  @furniture.find_where(((kind, _, _)) => kind.label == label) else panic("there's no {label}")
}

fn Survey.jack_named(self, name: Str) -> Jack {
  columns = @heights[0].size
  for jack in 0..columns * @heights.size {
    if jack_name(jack, columns) == name { return jack }
  }

  panic("there's no jack {name}")
}
