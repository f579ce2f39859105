// The house from above, with every number that the rules go by, and a button for each move.
// Positions are counted in bays from the back left jack, and blueprint.css turns them into lengths.
import icons { Icon }
import ./click { Request, Target }
import ./game
import ./house { House }
import ./kit { tool_icon }
import ./plan { Furniture, Jack, Plan }

pub view Blueprint(house: House) {
  plan = house.plan

  <div class="blueprint" role="group" aria-label="Plan of the jacks">
    <div class="grid" style.--across={plan.columns - 1} style.--deep={plan.rows() - 1}>
      for jack in 0..plan.jack_count() {
        if house.cribs.placed[jack] { <CribMark plan={plan} jack={jack}/> }
      }
      for index in 0..plan.walls.size { <WallMark house={house} index={index}/> }
      for index in 0..plan.pieces.size { <PieceMark house={house} index={index}/> }
      for jack, load in house.loads() key jack {
        <JackButton house={house} jack={jack} load={load}/>
      }
    </div>
    if plan.has_cart() {
      <p id="prompt" class="legend">
        <span>
          "Choose a jack to "
          <b>{game.tool.purpose}</b>
          if game.tool == :crib and house.cribs.placed.has(true) {
            ", or a crib to "
            <b>"take it back"</b>
          } else {
            ", or furniture to "
            <b>"chock or free it"</b>
          }
        </span>
      </p>
    }
    <p class="legend">
      <span><b>"3"</b>" height"</span>
      <span><b>"8/9"</b>" load / soil's strength"</span>
      <span><b>"±2"</b>" wall's limit"</span>
    </p>
  </div>
}

// A button that makes a move or takes a crib back, and is named for what it would do now.
view MoveButton(house: House, target: Target, description: Str, children: view(), ...button) {
  var has_focus = false

  fn leave() {
    @has_focus = false
    game.stop_aiming(target)
  }

  request = game.request_at(target)
  preview = game.preview_at(target)?.words

  <button
    ...
    aria-label={request.label(house)}
    aria-description={if preview is some(words) { "{description}. {words}" } else { description }}
    aria-disabled={not game.looks_possible(request)}
    class.advised={game.is_advised(target)}
    class.aimed={game.aimed == target}
    on.click={
      // A tap leaves the focus here, and a forecast then would be mistaken for what just happened.
      if event.touch { leave() }
      game.work_on(target)
    }
    on.pointerenter={game.aim(target)}
    on.pointerleave={game.stop_aiming(target)}
    on.focus={
      @has_focus = true
      game.aim(target)
    }
    on.blur={leave()}
  >
    children()
  </button>

  // The description is read as the focus arrives. This tells of any change while it stays.
  if @has_focus {
    <span class="sr-only" aria-live="polite" aria-atomic="true">{preview else ""}</span>
  }
}

view JackButton(house: House, jack: Jack, load: Int) {
  plan = house.plan
  (name, height, strength) = (plan.name_of(jack), house.heights[jack], house.strength(jack))
  ground = if house.cribs.placed[jack] { "a crib" } else { "soil" }

  <MoveButton
    house={house}
    target={:jack(jack)}
    id="jack-{jack}"
    class="plain jack {plan.soil_under(jack).name}"
    class.overloaded={load > strength}
    style.--x={plan.column_of(jack)}
    style.--y={plan.row_of(jack)}
    style.--burden="{min(100, 100 * load / strength)}%"
    description="Height {height}, carrying {load} tonnes on {ground} that bears {strength}"
    on.keydown.left.prevent={focus_beside(plan, jack, -1, 0)}
    on.keydown.right.prevent={focus_beside(plan, jack, 1, 0)}
    on.keydown.up.prevent={focus_beside(plan, jack, 0, -1)}
    on.keydown.down.prevent={focus_beside(plan, jack, 0, 1)}
  >
    <span class="name">{name}</span>
    <span class="height">{height}</span>
    <span class="load">"{load}/{strength}"</span>
    if plan.has_cart() {
      <span class="tool"><Icon name={request_icon(game.request_at(:jack(jack)))}/></span>
    }
    if game.forecast is some(forecast) {
      change = forecast.after().loads()[jack] - load
      if forecast.notches_sunk(jack) > 0 {
        <span class="change sinks">"sinks"</span>
      } else if change != 0 {
        <span class="change" class.gain={change > 0}>
          "{if change > 0 { "+" } else { "−" }}{change.abs()} t"
        </span>
      }
    }
  </MoveButton>
}

fn request_icon(request: Request) -> icons.Drawing {
  match request {
    :make(_) => tool_icon(game.tool)
    :take_crib_back(_) => icons.undo_2
  }
}

fn focus_beside(plan: Plan, jack: Jack, right: Int, forward: Int) {
  (column, row) = (plan.column_of(jack) + right, plan.row_of(jack) + forward)
  if 0 <= column < plan.columns and 0 <= row < plan.rows() {
    Window.focus("jack-{row * plan.columns + column}")
  }
}

view CribMark(plan: Plan, jack: Jack) {
  <div
    class="crib"
    style.--x={plan.column_of(jack)}
    style.--y={plan.row_of(jack)}
    role="img"
    aria-label="A crib under {plan.name_of(jack)}"
  ></div>
}

view WallMark(house: House, index: Size) {
  plan = house.plan
  wall = plan.walls[index]
  is_cracked = house.cracks[index]
  state = if is_cracked { "cracked" } else { "limit {wall.limit}" }

  <div
    class="wall"
    class.deep={not wall.runs_across()}
    class.at-limit={house.slope(wall).abs() == wall.limit and not is_cracked}
    class.doomed={game.forecast is some(forecast) and forecast.cracks_wall(index)}
    class.cracked={is_cracked}
    style.--x={plan.column_of(wall.from)}
    style.--y={plan.row_of(wall.from)}
    role="img"
    aria-label="Wall {plan.name_of(wall.from)} to {plan.name_of(wall.to)}, {state}"
  >
    <span class="limit">
      if is_cracked { <Icon name={icons.zap}/> } else { "±{wall.limit}" }
    </span>
  </div>
}

view PieceMark(house: House, index: Size) {
  plan = house.plan
  kind = plan.pieces[index].kind
  (x, y) = house.place_of(index, 0.37)
  state = if house.chocks.placed[index] { ", chocked" } else { "" }
  description =
    "The {kind.label}, {kind.weight} tonnes on {plan.name_of(house.jack_under(index))}{state}"

  if plan.has_cart() {
    <MoveButton
      house={house}
      target={:piece(index)}
      id="piece-{index}"
      class="plain piece"
      class.chocked={house.chocks.placed[index]}
      style.--x={x}
      style.--y={y}
      description={description}
    >
      <PieceFace kind={kind}/>
    </MoveButton>
  } else {
    <div class="piece" style.--x={x} style.--y={y} role="img" aria-label={description}>
      <PieceFace kind={kind}/>
    </div>
  }
}

view PieceFace(kind: Furniture) {
  <Icon name={icon_for(kind)}/>
  <span>"{kind.weight} t"</span>
}

table icon_for(kind: Furniture) -> icons.Drawing {
  :bookcase => icons.library_big
  :bathtub  => icons.bath
  :piano    => icons.piano
  :safe     => icons.vault
}
