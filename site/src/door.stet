// A door and its frame, drawn in its wall's own coordinates, with the origin at the left sill.
import ./pose { Point, matrix }

const width = 48.0
const height = 92.0

// `rack` is how many notches the wall drops from left to right. `swing` is 0 for a shut door, and 1
// for one that stands open.
pub view Door(rack: F64, swing: F64, is_stuck: Bool, is_deep: Bool) {
  hinge = Point { x: if is_deep { width } else { 0.0 }, y: 0.0 }

  <g class="door" class.stuck={is_stuck}>
    // The frame is racked more than the wall, so that it can be seen to pinch the door.
    <g transform="skewX({(-4.5 * rack.clamp(-2.0, 2.0)).to_fixed(2)})">
      <path class="frame" d="M-7 0 V{-height - 7.0} H{width + 7.0} V0 z"/>
      <rect class="opening" class.outdoors={not is_deep} y={-height} width={width} height={height}/>
    </g>
    <g transform={matrix(hinge, leaf_direction(swing, is_deep), Point { x: 0.0, y: 1.0 })}>
      <rect class="leaf" y={-height} width={width} height={height}/>
      <path class="panels" d="M9 -82 h30 v32 h-30 z M9 -38 h30 v28 h-30 z"/>
      <circle class="knob" cx="41" cy="-44" r="3.5"/>
    </g>
    if is_stuck {
      <path
        class="pinch"
        d="M9 -5 l10 -5 M4 -9 l5 -10 M-3 -10 l-2 -10"
        transform="translate({if rack > 0.0 { 0.0 } else { width }} {-height}) scale({if rack > 0.0 { -1 } else { 1 }} 1)"
      />
    }
  </g>
}

// The direction from a door's hinge to its latch. Doors open into the room that the viewer sees.
fn leaf_direction(swing: F64, is_deep: Bool) -> Point {
  if is_deep {
    angle = swing * 1.3
    Point { x: -1.0, y: 0.0 } * angle.cos() + Point { x: 1.9, y: 1.2 } * angle.sin()
  } else {
    angle = swing * 1.85
    Point { x: 1.0, y: 0.0 } * angle.cos() + Point { x: -0.32, y: 0.4 } * angle.sin()
  }
}
