// Moves the drawing toward the house's real state, as if each part were on a spring.
import ./pose { Point, Pose }

table Feel | stiffness: F64 | damping: F64 {
  timber   | 260.0          | 19.0
  castors  | 60.0           | 12.5
  hinge    | 45.0           | 5.0
}

// Each number in `speed` is how fast the same number in `pose` is changing, per second.
pub type Motion { pub readonly pose: Pose, speed: Pose }

pub fn Motion.resting_at(pose: Pose) -> Motion {
  speed = Pose {
    plan: pose.plan,
    heights: pose.heights.map(_ => 0.0),
    depths: pose.depths.map(_ => 0.0),
    places: pose.places.map(_ => Point { x: 0.0, y: 0.0 }),
    swings: pose.swings.map(_ => 0.0),
  }

  Motion { pose, speed }
}

// A spring that's moved by long steps flies apart, so a slow frame is split into short ones.
const longest_step = 0.01

pub fn Motion.advance(edit self, target: Pose, seconds: F64) {
  steps = (seconds / longest_step).ceil().to_int_clamped(1, 100)
  for _ in 0..steps { @step(target, min(seconds / F64(steps), longest_step)) }
}

fn Motion.step(edit self, target: Pose, seconds: F64) {
  for i in 0..target.heights.size {
    pull(edit @pose.heights[i], edit @speed.heights[i], target.heights[i], :timber, seconds)
    pull(edit @pose.depths[i], edit @speed.depths[i], target.depths[i], :timber, seconds)
  }

  for i, place in target.places {
    pull(edit @pose.places[i].x, edit @speed.places[i].x, place.x, :castors, seconds)
    pull(edit @pose.places[i].y, edit @speed.places[i].y, place.y, :castors, seconds)
  }

  for i, swing in target.swings {
    pull(edit @pose.swings[i], edit @speed.swings[i], swing, :hinge, seconds)

    // A door that slams stops dead at its frame.
    if @pose.swings[i] < 0.0 {
      @pose.swings[i] = 0.0
      @speed.swings[i] = 0.0
    }
  }
}

fn pull(edit value: F64, edit speed: F64, target: F64, feel: Feel, seconds: F64) {
  speed += ((target - value) * feel.stiffness - speed * feel.damping) * seconds
  value += speed * seconds
  if (target - value).abs() < 0.004 and speed.abs() < 0.04 {
    value = target
    speed = 0.0
  }
}
