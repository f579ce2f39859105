// The walls in the cutaway. Each is drawn square, with its origin on the floor at its left end, and
// a transform then racks it to fit its two jacks. Only the back and left walls stand at full
// height.
import ./door { Door }
import ./house { House }
import ./pose { Pose, bay_width, matrix, wall_height }

// A wall that runs from front to back is drawn this long, before it's foreshortened.
const deep_length = 150.0
const stub_height = 22.0

pub view WallPanel(house: House, pose: Pose, index: Size) {
  wall = house.plan.walls[index]
  side = house.plan.side_of(wall)
  (left, right) = if wall.runs_across() { (wall.from, wall.to) } else { (wall.to, wall.from) }
  length = if wall.runs_across() { bay_width } else { deep_length }
  origin = pose.floor_above(left)
  along = (pose.floor_above(right) - origin) / length

  <g
    id="wall-{index}"
    class.deep={not wall.runs_across()}
    transform={matrix(origin, along, pose.down())}
  >
    match side {
      :far => <FullWall length={length} has_picture={wall.runs_across()}/>
      :inner => <Stub length={length} is_outside={false}/>
      :near => <Stub length={length} is_outside={true}/>
    }
    if house.cracks[index] {
      <Crack is_tall={side == :far} at={if wall.runs_across() { 97 } else { 136 }}/>
    }
    if house.plan.has_door(wall) {
      <g transform="translate({if wall.runs_across() { 104 } else { 51 }} 0)">
        <Door
          rack={pose.heights[left] - pose.heights[right]}
          swing={pose.swings[index]}
          is_stuck={not house.is_square(wall)}
          is_deep={not wall.runs_across()}
        />
      </g>
    }
  </g>
}

view FullWall(length: F64, has_picture: Bool) {
  <rect class="plaster" y={-wall_height} width={length} height={wall_height}/>
  <rect class="stripes" y={-wall_height} width={length} height={wall_height}/>
  <rect class="trim" y="-9" width={length} height="9"/>
  <rect class="trim" y={-wall_height} width={length} height="7"/>
  <g transform="translate({if has_picture { 20 } else { 44 }} -106)">
    <rect class="trim" x="-4" y="-4" width="54" height="64"/>
    <rect class="glass" width="46" height="56"/>
    <path class="bars" d="M23 0 v56 M0 26 h46"/>
    <path
      class="curtain"
      d="M-7 -7 h20 q-2 26 -13 38 l3 28 h-10 z M53 -7 h-20 q2 26 13 38 l-3 28 h10 z"
    />
  </g>
  if has_picture {
    <rect class="picture" x="170" y="-100" width="26" height="30"/>
    <path class="painting" d="M173 -73 l7 -14 l5 8 l3 -4 l5 10 z"/>
  }
  <rect class="shade" y={-wall_height} width={length} height={wall_height}/>
}

// What's left of a wall that's been cut away.
view Stub(length: F64, is_outside: Bool) {
  <rect
    class={if is_outside { "bricks" } else { "plaster" }}
    y={-stub_height}
    width={length}
    height={stub_height}
  />
  <rect class="trim" y={-stub_height - 4.0} width={length} height="5"/>
  if is_outside { <rect class="sill" width={length} height="13"/> }
  <rect class="shade" y={-stub_height} width={length} height={stub_height}/>
}

view Crack(is_tall: Bool, at: Int) {
  <g class="crack" transform="translate({at} 0)">
    if is_tall {
      <path d="M-4 -136 l-9 20 l11 12 l-10 22 l12 16 l-7 20 l13 15 l-5 31 l-1 -29 l-15 -16 l6 -20 l-13 -16 l10 -21 l-11 -13 l8 -21 z"/>
      <path class="branch" d="M-3 -66 l16 7 l6 15 l12 3 M-16 -116 l-16 3 l-9 -9"/>
    } else {
      <path d="M-22 -27 h17 l-9 11 l10 9 l-9 9 l4 11 l-13 -11 l7 -9 l-12 -8 z"/>
      <path class="branch" d="M-8 -9 l14 -6 l10 7 l10 -3 M-24 -15 l-14 7 l-9 -4"/>
    }
  </g>
}

pub view WallPatterns() {
  <pattern id="stripes" width="21" height="10" patternUnits="userSpaceOnUse">
    <rect width="8" height="10" fill="#ffffff38" stroke="none"/>
  </pattern>
  <pattern id="bricks" width="30" height="22" patternUnits="userSpaceOnUse">
    <rect width="30" height="22" fill="#bb6247" stroke="none"/>
    <path d="M0 0 h30 M0 11 h30 M7 0 v11 M22 11 v11" stroke="#ecd3b8" stroke-width="1.5"/>
  </pattern>
}
