// The furniture in the cutaway. Each piece is drawn with its castors at the origin. Where
// there's a cart it can be clicked, as it can on the plan.
import ./click { Target }
import ./game
import ./house { House }
import ./pose { Point, Pose, matrix }

pub view PieceOnFloor(house: House, pose: Pose, index: Size) {
  kind = pose.plan.pieces[index].kind
  place = pose.places[index]
  foot = pose.floor_at(place.x, place.y)
  along = pose.floor_at(place.x + 0.1, place.y) - foot
  tilt = along.y / along.x
  target = Target.piece(index)

  <g
    class="furniture {kind.name}"
    transform={matrix(foot, Point { x: 1.0, y: tilt }, Point { x: -tilt, y: 1.0 })}
    role="presentation"
    class.in-play={house.plan.has_cart()}
    class.advised={game.is_advised(target)}
    class.aimed={game.aimed == target}
    on.click={if house.plan.has_cart() { game.work_on(target) }}
    on.pointerenter={if house.plan.has_cart() { game.aim(target) }}
    on.pointerleave={game.stop_aiming(target)}
  >
    <ellipse class="shadow" rx="36" ry="6"/>
    match kind {
      :bookcase => <Bookcase/>
      :bathtub => <Bathtub/>
      :piano => <Piano/>
      :safe => <Safe/>
    }
    for x in [-19, 19] {
      <g transform="translate({x} -5) rotate({(foot.x * 9.0).to_fixed(0)})">
        <circle class="castor" r="5"/>
        <path class="spoke" d="M-3 0 h6"/>
      </g>
    }

    // The wedges are tall enough to show over the wall in front of them.
    if house.chocks.placed[index] {
      <path class="chock" d="M-25 2 v-36 l-31 36 z M25 2 v-36 l31 36 z"/>
    }
  </g>
}

view Bookcase() {
  <path fill="#6b4123" d="M25 -9 l8 -9 v-58 h-50 l-8 9 z"/>
  <rect fill="#96602f" x="-25" y="-67" width="50" height="58"/>
  <path fill="#3d2413" d="M-20 -62 h40 v22 h-40 z M-20 -36 h40 v22 h-40 z"/>
  <g stroke="none">
    <path fill="#d6573d" d="M-18 -58 h7 v18 h-7 z M4 -33 h6 v19 h-6 z"/>
    <path fill="#e8c15a" d="M-10 -55 h6 v15 h-6 z M-18 -31 h8 v17 h-8 z M11 -29 h7 v15 h-7 z"/>
    <path fill="#5b9bb5" d="M-3 -59 h7 v19 h-7 z M-9 -34 h6 v20 h-6 z"/>
    <path fill="#7fb069" d="M5 -55 l5 -2 l8 15 l-5 2 z M-2 -30 h5 v16 h-5 z"/>
  </g>
}

view Bathtub() {
  <path fill="none" stroke="#8795a1" stroke-width="4" d="M-29 -38 v-18 q0 -8 8 -8 q7 0 7 7"/>
  <path fill="#fdfdfb" d="M-35 -37 h70 q-1 29 -22 29 h-26 q-21 0 -22 -29 z"/>
  <ellipse fill="#8fd0e8" stroke="#dfe6ea" stroke-width="4" cy="-38" rx="36" ry="6"/>
  <path
    fill="#ffd23f"
    stroke-width="1"
    d="M4 -45 q6 3 9 -1 a5 5 0 1 1 7 0 q3 8 -7 8 q-8 0 -9 -7 z"
  />
  <path fill="#f07f2a" stroke="none" d="M21 -52 l5 2 l-5 2 z"/>
}

view Piano() {
  <path fill="#17151b" d="M31 -9 l9 -10 v-52 h-62 l-9 10 z"/>
  <rect fill="#2e2b36" x="-31" y="-61" width="62" height="52"/>
  <path fill="#fdf8ea" stroke="none" d="M-11 -56 h20 v14 h-20 z"/>
  <path stroke="#6a6575" stroke-width="1" d="M-8 -52 h14 M-8 -47 h14"/>
  <path fill="#fffdf5" d="M-31 -39 h62 l-4 11 h-62 z"/>
  <path
    stroke="#17151b"
    stroke-width="6"
    stroke-linecap="butt"
    stroke-dasharray="3 3.4"
    d="M-29 -36 h57"
  />
  <path fill="#e2b54b" stroke="none" d="M-8 -14 h5 v4 h-5 z M3 -14 h5 v4 h-5 z"/>
}

view Safe() {
  <path fill="#24483f" d="M25 -9 l11 -12 v-48 h-50 l-11 12 z"/>
  <rect fill="#356b5d" x="-25" y="-57" width="50" height="48" rx="2"/>
  <rect fill="none" stroke="#e2b54b" x="-19" y="-51" width="38" height="36" rx="3"/>
  <circle fill="#dfe5ea" cx="-4" cy="-33" r="9"/>
  <path d="M-4 -33 l4 -5"/>
  <path stroke="#e2b54b" stroke-width="4" d="M12 -39 v12"/>
}
