// The jacks in the cutaway, each on its patch of soil. They can be clicked, but the keyboard and
// screen readers use the buttons on the plan.
import ./click { Target }
import ./game
import ./house { House }
import ./plan { Jack }
import ./pose { Pose, jack_height, notch }

// A footing can go on sinking, but its jack's name has to stay in sight.
const deepest_drawn = 15.0

pub view Jacks(house: House, pose: Pose) {
  <clipPath id="above-ground"><path d="M-60 -600 h120 V0 a60 9 0 0 1 -120 0 z"/></clipPath>
  for jack, load in house.loads() key jack {
    <JackOnSoil house={house} pose={pose} jack={jack} load={load}/>
  }
}

view JackOnSoil(house: House, pose: Pose, jack: Jack, load: Int) {
  plan = pose.plan
  target = Target.jack(jack)
  ground = pose.ground_under(jack)
  post_top = pose.floor_above(jack).y - ground.y
  ram_top = 10.0 - jack_height - pose.heights[jack] * notch
  sunk = min(pose.depths[jack] * 10.0, deepest_drawn)
  strokes = game.attempt.moves.count(move => move.rise_at(jack) != 0)

  <g
    id="footing-{jack}"
    class="footing {plan.soil_under(jack).name}"
    class.overloaded={load > house.strength(jack)}
    transform="translate({ground.pair()})"
    role="presentation"
    class.advised={game.is_advised(target)}
    class.aimed={game.aimed == target}
    on.click={game.work_on(target)}
    on.pointerenter={game.aim(target)}
    on.pointerleave={game.stop_aiming(target)}
  >
    <rect class="reach" x="-34" y="-70" width="68" height="100"/>
    <ellipse class="soil" rx="44" ry="15"/>
    <path class="post" d="M-8 {post_top + 4.0} h16 V{ram_top} h-16 z"/>
    <path class="ram" d="M0 {ram_top} V-10"/>
    <path class="notches" d="M0 {ram_top} V-10" stroke-dasharray="2 {notch - 2.0}"/>
    <rect class="cap" x="-12" y={ram_top - 3.0} width="24" height="6" rx="2"/>
    <g clip-path="url(#above-ground)">
      <g class="pump" transform="translate(0 {sunk})">
        // A new key plays the handle's stroke again.
        <path key={strokes} class="handle" class.stroking={strokes > 0} d="M15 -12 l24 -26"/>
        <rect class="pad" x="-25" y="-5" width="50" height="10" rx="3"/>
        <path class="body" d="M-17 -5 v-24 q0 -8 8 -9 h18 q8 1 8 9 v24 z"/>
        <text class="name" y="-14">{plan.name_of(jack)}</text>
      </g>
    </g>
    if sunk > 0.5 {
      <path
        class="mud"
        d="M-40 6 q6 {-sunk} 18 -4 q22 -2 44 0 q12 {4.0 - sunk} 18 4 q-40 12 -80 0 z"
      />
    }
    if house.cribs.placed[jack] { <Crib/> }
    <rect class="tag" x="-27" y="9" width="54" height="19" rx="9.5"/>
    <text class="load" y="23">"{load}/{house.strength(jack)}"</text>
  </g>
}

// Two courses of timber, laid crosswise. They're drawn over the mud, since a crib stays in.
view Crib() {
  <g class="crib">
    for x in [-44, 31] { <rect x={x} y="12" width="13" height="12" rx="2"/> }
    <rect x="-48" y="3" width="96" height="10" rx="2"/>
  </g>
}
