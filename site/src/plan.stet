// What never changes about a house: where its jacks and walls are, how strong its soil is, what
// furniture it has, and what it comes with. Weights are in tonnes, and heights in notches.

// Every wall weighs the same, counting the floor and the roof that rest on it.
pub const wall_weight = 6

// Jacks are numbered along each row, from the back left of the house to the front right.
pub type Jack = Size

// The corners of a room are numbered clockwise on the plan, from its back left.
pub type Corner = Int where 0 <= it < 4

// A wall stands on two neighboring jacks, whose heights may differ by up to `limit`.
pub data Wall { from: Jack, to: Jack, limit: Size }

// Whether a wall runs from side to side, and not from back to front.
pub fn Wall.runs_across(self) -> Bool { @to - @from == 1 }

pub table Furniture | label: Str | weight: Int {
  bookcase          | "bookcase" | 2
  bathtub           | "bathtub"  | 3
  piano             | "piano"    | 4
  safe              | "safe"     | 5
}

// A piece of furniture never leaves its room, whose four corners stand on `jacks`.
pub data Piece { kind: Furniture, jacks: [Jack; 4] }

pub data Cart { chocks: Size = 0, cribs: Size = 0 }

pub data Plan {
  columns: Int where it >= 2,
  // The most that the soil under each jack can bear.
  strengths: List<Int>,
  walls: List<Wall>,
  pieces: List<Piece>,
  // A house with no cart takes only pumps. An empty cart still allows a jack to be let down.
  cart: Cart? = none,
}
  where every wall in walls { wall.from < wall.to < strengths.size }
    and every wall in walls { are_neighbors(wall.from, wall.to, columns) }
    and every piece in pieces {
      every jack in piece.jacks { jack < strengths.size }
    }

// Whether `to` is the next jack to the right of `from`, or the next one in front of it.
fn are_neighbors(from: Jack, to: Jack, columns: Int) -> Bool {
  columns > 0 and (to - from == columns or (to - from == 1 and to % columns != 0))
}

pub fn Plan.has_cart(self) -> Bool { @cart is not none }
pub fn Plan.chock_supply(self) -> Size { @cart?.chocks else 0 }
pub fn Plan.crib_supply(self) -> Size { @cart?.cribs else 0 }

pub fn Plan.jack_count(self) -> Size { @strengths.size }
pub fn Plan.rows(self) -> Int { @jack_count() / @columns }
pub fn Plan.column_of(self, jack: Jack) -> Int { jack % @columns }
pub fn Plan.row_of(self, jack: Jack) -> Int { jack / @columns }

// The weight of the whole building, with its furniture.
pub fn Plan.weight(self) -> Int {
  wall_weight * @walls.size + @pieces.sum(piece => piece.kind.weight)
}

// Jacks are named like the cells of a spreadsheet, so A1 is at the back left.
pub fn jack_name(jack: Jack, columns: Size) -> Text {
  "{Char(u8('A' + jack % columns))}{jack / columns + 1}"
}

pub fn Plan.name_of(self, jack: Jack) -> Text { jack_name(jack, @columns) }

// The walls of a grid, in the order that they're read on the plan: those along the back row, then
// those that join it to the next row, and so on. `limit_of` is given each wall's position.
pub fn grid_walls(columns: Size, rows: Size, limit_of: fn(Size) -> Size) -> List<Wall> {
  claim every row in 0..rows { row_is_walled(result, columns, row) }
  claim every row in 0..rows - 1 { row_is_joined(result, columns, row) }

  var walls = List<Wall>()
  for row in 0..rows {
    invariant every done in 0..row {
      row_is_walled(walls, columns, done) and row_is_joined(walls, columns, done)
    }

    first = row * columns
    spec earlier_rows = walls
    for from in first..first + columns - 1 {
      invariant walls.starts_with(earlier_rows)
      invariant every done in first..from { has_wall(walls, done, done + 1) }

      walls.push(Wall { from, to: from + 1, limit: limit_of(walls.size) })
    }

    if row == rows - 1 { break }
    spec so_far = walls
    for from in first..first + columns {
      invariant walls.starts_with(so_far)
      invariant every done in first..from { has_wall(walls, done, done + columns) }

      walls.push(Wall { from, to: from + columns, limit: limit_of(walls.size) })
    }
  }

  walls
}

// There's a wall between each two jacks that are side by side in this row.
spec fn row_is_walled(walls: [Wall], columns: Int, row: Int) -> Bool {
  every from in row * columns..row * columns + columns - 1 { has_wall(walls, from, from + 1) }
}

// There's a wall from each jack in this row to the one in front of it.
spec fn row_is_joined(walls: [Wall], columns: Int, row: Int) -> Bool {
  every from in row * columns..row * columns + columns { has_wall(walls, from, from + columns) }
}

spec fn has_wall(walls: [Wall], from: Int, to: Int) -> Bool {
  any wall in walls { wall.from == from and wall.to == to }
}

// The jacks under the corners of a room, clockwise from its back left.
pub fn room_jacks(back_left: Jack, columns: Size) -> [Jack; 4] {
  [back_left, back_left + 1, back_left + columns + 1, back_left + columns]
}

// A word for how strong a footing is. Only its marked strength matters to the rules.
pub type Soil = peat | clay | gravel

// What a jack carries when the house is level and empty.
pub fn Plan.level_load(self, jack: Jack) -> Int {
  @walls.count(wall => wall.from == jack or wall.to == jack) * wall_weight / 2
}

// No jack carries more than this while every wall is within its limit.
pub fn Plan.heaviest_load(self, jack: Jack) -> Int {
  @walls.sum(wall => wall.heaviest_share(jack))
    + @pieces.sum(piece => if piece.jacks.has(jack) { piece.kind.weight } else { 0 })
}

fn Wall.heaviest_share(self, jack: Jack) -> Int {
  if @from == jack or @to == jack { min(wall_weight, wall_weight / 2 + @limit) } else { 0 }
}

pub fn Plan.soil_under(self, jack: Jack) -> Soil {
  spare = @strengths[jack] - @level_load(jack)
  if spare <= 2 { :peat } else if spare <= 5 { :clay } else { :gravel }
}

// Where a wall is, for someone who looks in from the front right.
pub type Side = far | inner | near

pub fn Plan.side_of(self, wall: Wall) -> Side {
  (line, last) = if wall.runs_across() {
    (@row_of(wall.from), @rows() - 1)
  } else {
    (@column_of(wall.from), @columns - 1)
  }

  if line == 0 { :far } else if line == last { :near } else { :inner }
}

// There's a door in each bay of the back wall, and between rooms that are side by side.
pub fn Plan.has_door(self, wall: Wall) -> Bool {
  @side_of(wall) == (if wall.runs_across() { :far } else { :inner })
}

pub fn Plan.door_count(self) -> Size { @walls.count(wall => @has_door(wall)) }
