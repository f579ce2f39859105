// The house from above, with every number that the rules go by, and a button for each jack.
// Positions are counted in bays from the back left jack, and blueprint.css turns them into lengths.
import icons { Icon }
import ./game
import ./house { House }
import ./move { can_make }
import ./plan { Furniture, Jack, Plan }

pub view Blueprint(house: House) {
  plan = house.plan

  <div class="blueprint" role="group" aria-label="Plan of the jacks">
    <div class="grid" style.--across={plan.columns - 1} style.--deep={plan.rows() - 1}>
      for index in 0..plan.walls.size { <WallMark house={house} index={index}/> }
      for index in 0..plan.pieces.size { <PieceMark house={house} index={index}/> }
      for jack, load in house.loads() key jack {
        <JackButton house={house} jack={jack} load={load}/>
      }
    </div>
    <p class="legend">
      <span><b>"3"</b>" height"</span>
      <span><b>"8/9"</b>" load / soil's strength"</span>
      <span><b>"±2"</b>" wall's limit"</span>
    </p>
  </div>
}

view JackButton(house: House, jack: Jack, load: Int) {
  plan = house.plan
  (name, height, strength) = (plan.name_of(jack), house.heights[jack], plan.strengths[jack])

  <button
    id="jack-{jack}"
    class="plain jack {plan.soil_under(jack).name}"
    class.overloaded={load > strength}
    style.--x={plan.column_of(jack)}
    style.--y={plan.row_of(jack)}
    style.--burden="{min(100, 100 * load / strength)}%"
    aria-label="Pump {name}"
    aria-description="Height {height}, carrying {load} tonnes on soil that bears {strength}"
    aria-disabled={house.is_level() or not can_make(house, :pump(jack))}
    class.advised={game.advice == :make(:pump(jack))}
    class.aimed={game.aimed == jack}
    on.click={
      // A tap leaves the focus here, and a forecast then would be mistaken for what just happened.
      if event.touch { game.stop_aiming(jack) }
      game.pump(jack)
    }
    on.pointerenter={game.aim(jack)}
    on.pointerleave={game.stop_aiming(jack)}
    on.focus={game.aim(jack)}
    on.blur={game.stop_aiming(jack)}
    on.keydown.left.prevent={focus_beside(plan, jack, -1, 0)}
    on.keydown.right.prevent={focus_beside(plan, jack, 1, 0)}
    on.keydown.up.prevent={focus_beside(plan, jack, 0, -1)}
    on.keydown.down.prevent={focus_beside(plan, jack, 0, 1)}
  >
    <span class="name">{name}</span>
    <span class="height">{height}</span>
    <span class="load">"{load}/{strength}"</span>
    if game.forecast is some(forecast) {
      change = forecast.after().loads()[jack] - load
      if forecast.notches_sunk(jack) > 0 {
        <span class="change sinks">"sinks"</span>
      } else if change != 0 {
        <span class="change" class.gain={change > 0}>
          "{if change > 0 { "+" } else { "−" }}{change.abs()} t"
        </span>
      }
    }
  </button>
}

fn focus_beside(plan: Plan, jack: Jack, right: Int, forward: Int) {
  (column, row) = (plan.column_of(jack) + right, plan.row_of(jack) + forward)
  if 0 <= column < plan.columns and 0 <= row < plan.rows() {
    Window.focus("jack-{row * plan.columns + column}")
  }
}

view WallMark(house: House, index: Size) {
  plan = house.plan
  wall = plan.walls[index]
  is_cracked = house.cracks[index]
  state = if is_cracked { "cracked" } else { "limit {wall.limit}" }

  <div
    class="wall"
    class.deep={not wall.runs_across()}
    class.at-limit={house.slope(wall).abs() == wall.limit and not is_cracked}
    class.doomed={game.forecast is some(forecast) and forecast.cracks_wall(index)}
    class.cracked={is_cracked}
    style.--x={plan.column_of(wall.from)}
    style.--y={plan.row_of(wall.from)}
    role="img"
    aria-label="Wall {plan.name_of(wall.from)} to {plan.name_of(wall.to)}, {state}"
  >
    <span class="limit">
      if is_cracked { <Icon name={icons.zap}/> } else { "±{wall.limit}" }
    </span>
  </div>
}

view PieceMark(house: House, index: Size) {
  plan = house.plan
  kind = plan.pieces[index].kind
  (x, y) = house.place_of(index, 0.37)

  <div
    class="piece"
    style.--x={x}
    style.--y={y}
    role="img"
    aria-label="The {kind.label}, {kind.weight} tonnes on {plan.name_of(house.jack_under(index))}"
  >
    <Icon name={icon_for(kind)}/>
    <span>"{kind.weight} t"</span>
  </div>
}

table icon_for(kind: Furniture) -> icons.Drawing {
  :bookcase => icons.library_big
  :bathtub  => icons.bath
  :piano    => icons.piano
  :safe     => icons.vault
}
