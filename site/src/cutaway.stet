// The house with its front cut away. Things are drawn from back to front, and from left to right.
import ./furniture { PieceOnFloor }
import ./house { House }
import ./jacks { Jacks }
import ./job { Paint }
import ./plan { Jack }
import ./pose { Pose, outline }
import ./roof { Attic, Housewarming, RoofPatterns, Tiles }
import ./scenery { Scenery }
import ./walls { WallPanel, WallPatterns }

const boards_per_bay = 6

pub view Cutaway(house: House, pose: Pose, paint: Paint, is_finished: Bool) {
  plan = house.plan

  <svg
    class="cutaway paint-{paint.name}"
    viewBox={pose.frame()}
    preserveAspectRatio="xMidYMax meet"
    role="img"
    aria-label={described(house)}
  >
    <defs><WallPatterns/><RoofPatterns/></defs>
    <Scenery pose={pose}/>
    <Jacks house={house} pose={pose}/>
    <g class="building">
      <Attic pose={pose} is_lived_in={is_finished}/>
      for jack in 0..plan.jack_count() {
        if plan.row_of(jack) < plan.rows() - 1 and plan.column_of(jack) < plan.columns - 1 {
          <Floor pose={pose} back_left={jack}/>
        }
      }
      for index, wall in plan.walls key index {
        <WallPanel house={house} pose={pose} index={index}/>

        // A room's furniture comes just after its left wall, and so behind its other two.
        if not wall.runs_across()
            and plan.pieces.find_where(piece => piece.jacks[0] == wall.from) is some(piece) {
          <PieceOnFloor house={house} pose={pose} index={piece}/>
        }
      }
      <Tiles pose={pose}/>
      if is_finished { <Housewarming pose={pose}/> }
    </g>
  </svg>
}

fn described(house: House) -> Text {
  var words =
    "A cutaway of the house, which is {if house.is_level() { "level" } else { "crooked" }}"
  for index, piece in house.plan.pieces {
    if house.chocks.placed[index] { words.add(", with the {piece.kind.label} chocked") }
  }

  for jack, is_cribbed in house.cribs.placed {
    if is_cribbed { words.add(", with a crib under {house.plan.name_of(jack)}") }
  }

  words
}

view Floor(pose: Pose, back_left: Jack) {
  (x, y) = (F64(pose.plan.column_of(back_left)), F64(pose.plan.row_of(back_left)))
  corners = [(x, y), (x + 1.0, y), (x + 1.0, y + 1.0), (x, y + 1.0)]
  boards = List.filled_by(boards_per_bay, board => {
    depth = y + F64(board) / F64(boards_per_bay)
    "M{pose.floor_at(x, depth).pair()} L{pose.floor_at(x + 1.0, depth).pair()}"
  })

  <polygon
    class="floor"
    points={outline(corners.map(((across, deep)) => pose.floor_at(across, deep)))}
  />
  <path class="boards" d={boards.join(" ")}/>
}
