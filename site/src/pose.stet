// How a house is drawn in the cutaway. The view is oblique, from above and to the right, and the
// front left jack stands at the origin. Places on the floor are in bays from the back left jack.
import ./house { House }
import ./plan { Jack, Plan }

// A notch would really be too small to see, so it's drawn as an eighth of a wall's height.
pub const notch = 17.0
pub const wall_height = 136.0
pub const bay_width = 210.0

// Each row of jacks is drawn this far to the right of the row in front of it, and this far above.
// The ground is drawn flatter than the floor, so that the back row shows from under the house.
pub const row_shift = 72.0
pub const floor_rise = 88.0
pub const ground_rise = 54.0

pub const jack_height = 46.0

pub data Point { x: F64, y: F64 }
pub Point is vector

pub fn Point.pair(self) -> Text { "{@x.to_fixed(1)} {@y.to_fixed(1)}" }

// The points of a polygon or a polyline.
pub fn outline(points: [Point]) -> Text { points.map(point => point.pair()).join(" ") }

// A transform that moves the origin to `origin`, and the unit steps to `across` and `down`.
pub fn matrix(origin: Point, across: Point, down: Point) -> Text {
  steps = [across.x, across.y, down.x, down.y].map(number => number.to_fixed(4)).join(" ")
  "matrix({steps} {origin.pair()})"
}

pub data Pose {
  plan: Frozen<Plan>,
  heights: List<F64>,
  // How many notches each footing has sunk since the job began.
  depths: List<F64>,
  // Where each piece of furniture is on the floor.
  places: List<Point>,
  // How far open each wall's door is, from 0 to 1.
  swings: List<F64>,
}

pub fn Pose.of(house: House, depths: [Int]) -> Pose {
  Pose {
    plan: house.plan,
    heights: house.heights.map(height => F64(height)),
    depths: depths.map(depth => F64(depth)),
    places: List.filled_by(house.corners.size, piece => {
      (x, y) = house.place_of(piece, 0.24)
      Point { x, y }
    }),
    swings: house.plan.walls.map(wall => if house.is_square(wall) { 1.0 } else { 0.0 }),
  }
}

pub fn Pose.bays_across(self) -> F64 { F64(@plan.columns - 1) }
pub fn Pose.bays_deep(self) -> F64 { F64(@plan.rows() - 1) }

// The floor's height at any place, blended from the four jacks around it.
fn Pose.height_at(self, x: F64, y: F64) -> F64 {
  column = x.to_int_clamped(0, @plan.columns - 2)
  row = y.to_int_clamped(0, @plan.rows() - 2)
  back = row * @plan.columns + column
  front = back + @plan.columns
  at_back = blend(@heights[back], @heights[back + 1], x - F64(column))
  at_front = blend(@heights[front], @heights[front + 1], x - F64(column))
  blend(at_back, at_front, y - F64(row))
}

fn blend(from: F64, to: F64, part: F64) -> F64 { from + (to - from) * part }

pub fn Pose.floor_at(self, x: F64, y: F64) -> Point {
  rows_back = @bays_deep() - y
  clearance = jack_height + @bays_deep() * ground_rise
  Point {
    x: x * bay_width + rows_back * row_shift,
    y: -clearance - rows_back * floor_rise - @height_at(x, y) * notch,
  }
}

pub fn Pose.floor_above(self, jack: Jack) -> Point {
  @floor_at(F64(@plan.column_of(jack)), F64(@plan.row_of(jack)))
}

pub fn Pose.ground_under(self, jack: Jack) -> Point {
  rows_back = @bays_deep() - F64(@plan.row_of(jack))
  Point { x: @floor_above(jack).x, y: -rows_back * ground_rise }
}

// One step down a wall. The whole house leans toward its lower side.
pub fn Pose.down(self) -> Point {
  left = @height_at(0.0, 0.0) + @height_at(0.0, @bays_deep())
  right = @height_at(@bays_across(), 0.0) + @height_at(@bays_across(), @bays_deep())
  Point { x: (right - left) * 0.06 / @bays_across(), y: 1.0 }
}

// The picture's viewBox, which has room for the roof when the jacks are well up.
pub fn Pose.frame(self) -> Text {
  width = @bays_across() * bay_width + @bays_deep() * row_shift + 150.0
  top = 390.0 + @bays_deep() * (floor_rise + ground_rise + 24.0)
  "-75 {-top} {width} {top + 62.0}"
}
