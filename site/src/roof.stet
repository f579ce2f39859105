// The roof in the cutaway: the left gable, the underside of the back slope, and a strip of tiles
// that's left on the front slope.
import ./pose { Point, Pose, bay_width, matrix, outline, wall_height }

const rafters_per_bay = 4

fn eave(pose: Pose, x: F64, y: F64) -> Point { pose.floor_at(x, y) - pose.down() * wall_height }

fn ridge(pose: Pose, x: F64) -> Point {
  middle = (eave(pose, x, 0.0) + eave(pose, x, pose.bays_deep())) / 2.0
  middle - pose.down() * (88.0 + 44.0 * pose.bays_deep())
}

// What's behind the walls.
pub view Attic(pose: Pose, is_lived_in: Bool) {
  columns = List.filled_by(pose.plan.columns, column => F64(column))
  slope = columns.map(x => ridge(pose, x)) + columns.reversed().map(x => eave(pose, x, 0.0))
  rafters = List.filled_by((pose.plan.columns - 1) * rafters_per_bay + 1, rafter => {
    x = F64(rafter) / F64(rafters_per_bay)
    "M{ridge(pose, x).pair()} L{eave(pose, x, 0.0).pair()}"
  })

  left_eaves = List.filled_by(pose.plan.rows(), row => eave(pose, 0.0, F64(row)))

  <Chimney pose={pose} is_lit={is_lived_in}/>
  <polygon class="boarding" points={outline(slope)}/>
  <path class="rafters" d={rafters.join(" ")}/>
  <polygon class="gable" points={outline(left_eaves + [ridge(pose, 0.0)])}/>
}

// What's in front of them.
pub view Tiles(pose: Pose) {
  front = pose.bays_deep()
  peaks = List.filled_by(pose.plan.columns, column => ridge(pose, F64(column)))
  downhill = eave(pose, 0.0, front) - peaks[0]

  for bay in 0..peaks.size - 1 {
    <g
      transform={matrix(
        peaks[bay],
        (peaks[bay + 1] - peaks[bay]) / bay_width,
        downhill / downhill.y,
      )}
    >
      <path class="tiles" d="M0 0 H211 V54 h-46 v-18 h-60 v18 h-60 v-18 h-30 v18 H0 z"/>
    </g>
  }
  <polyline class="ridge" points={outline(peaks)}/>
  <polyline class="verge" points={outline([peaks[0], peaks[0] + downhill])}/>
}

// Once the house is level, the owners hang out flags and their cat comes back.
pub view Housewarming(pose: Pose) {
  <g class="housewarming">
    for bay in 0..pose.plan.columns - 1 {
      <g transform="translate({eave(pose, F64(bay), 0.0).pair()})">
        <path class="string" d="M0 0 Q105 44 210 0"/>
        for flag in 1..8 {
          part = F64(flag) / 8.0
          <path
            class="flag flag-{flag % 3}"
            d="M{part * bay_width - 9.0} {88.0 * part * (1.0 - part)} h18 l-9 20 z"
          />
        }
      </g>
    }
    <g transform="translate({ridge(pose, 0.35).pair()})">
      <path class="tail" d="M10 -6 q22 2 18 -22"/>
      <path
        class="cat"
        d="M-13 -3 q-4 -18 4 -26 q-5 -6 -2 -20 l7 6 h7 l7 -6 q3 14 -2 20 q9 8 5 26 z"
      />
      <path class="eyes" d="M-5 -36 v1 M4 -36 v1"/>
    </g>
  </g>
}

view Chimney(pose: Pose, is_lit: Bool) {
  foot = (ridge(pose, pose.bays_across() - 1.0) * 0.4) + (ridge(pose, pose.bays_across()) * 0.6)

  <g transform={matrix(foot, Point { x: 1.0, y: 0.0 }, Point { x: pose.down().x * 2.0, y: 1.0 })}>
    if is_lit {
      for puff in 0..4 {
        <circle class="smoke" cy="-54" r="9" style.animation-delay="{-750 * puff}ms"/>
      }
    }
    <rect class="pot" x="-7" y="-52" width="14" height="14"/>
    <rect class="stack" x="-18" y="-34" width="36" height="50"/>
    <rect class="coping" x="-22" y="-40" width="44" height="8"/>
  </g>
}

pub view RoofPatterns() {
  <pattern id="tiles" width="30" height="36" patternUnits="userSpaceOnUse">
    <rect width="30" height="36" fill="#5d7187" stroke="none"/>
    <path d="M0 18 h30 M0 36 h30 M0 0 h30 M15 0 v18 M0 18 v18 M30 18 v18" stroke="#3f5063"/>
  </pattern>
}
