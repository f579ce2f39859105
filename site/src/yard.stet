// Makes up a house with a cart from a seed. Like builder.stet, it picks the moves first, and then
// makes the soil and the plaster just strong enough for them, so there's always a way to three
// stars.
import random { Rng }
import ./builder { furnish, starting_corner, unbreakable }
import ./foreman { can_beat_par }
import ./house { Height, House, crib_strength }
import ./job { Job, Paint }
import ./move { Move }
import ./plan { Cart, Jack, Plan, grid_walls }
import ./settle { settled }

const finish: Height = 4
const rows = 2
const least_par = 6

// A house is drawn from these heights. They keep par low, and so the foreman quick.
const height_pool: List<Height> = [2, 2, 3, 3, 4, 4, 4, 5, 5]
const soft_footings = 3

const carts: List<Cart> = [Cart { chocks: 1 }, Cart { chocks: 1, cribs: 1 }, Cart { cribs: 1 }]
const drafts_per_cart = 60

// Keeps the first draft whose par can't be beaten, so that the cart isn't just a waste of moves. A
// chock seldom earns its move, so the carts end with one that has none.
pub fn build(seed: Int, id: Str, title: Str, brief: Str) -> Job {
  var rng = random.new(seed)
  paint = Paint.all[rng.below(Paint.all.size)]
  columns = 3 + rng.below(2)
  var latest: Job? = none
  for cart in carts[rng.below(2)..] {
    for _ in 0..drafts_per_cart {
      (start, solution) = draft(edit rng, columns, cart)
      job = Job { id, title, brief, paint, start, solution }
      if job.par() >= least_par and not can_beat_par(job) { return job }
      latest = job
    }
  }

  latest else panic("there's always a draft")
}

fn draft(edit rng: Rng, columns: Size, cart: Cart) -> (House, List<Move>) {
  // One jack stays at the finishing height, so the house isn't level until the last move.
  var heights = rng.sample(height_pool, rows * columns - 1) + [finish]
  rng.shuffle(edit heights)

  var solution = List<Move>()
  for jack, height in heights {
    move = if height < finish { Move.pump(jack) } else { Move.let_down(jack) }
    solution.extend(List.filled((finish - height).abs(), move))
  }

  rng.shuffle(edit solution)

  pieces = furnish(edit rng, columns, rows)
  if cart.chocks > 0 {
    solution.insert(rng.below(solution.size), :chock(rng.below(pieces.size)))
  }

  corners = pieces.map(piece => starting_corner(piece, heights))
  walls = grid_walls(columns, rows, _ => unbreakable)
  sturdy = Plan { columns, strengths: heights.map(_ => unbreakable), walls, pieces, cart }
  var rehearsal: List<House> = [House.new(sturdy, heights, corners)]
  for step, move in solution { rehearsal.push(settled(rehearsal[step], move)) }

  var plan = firm_plan(sturdy, rehearsal)
  peaks = List.filled_by(heights.size, jack => peak_load(rehearsal, jack))
  soft = soft_jacks(plan, heights, peaks)
  for jack in soft { plan.strengths[jack] = peaks[jack] }

  // The crib goes under the soft footing that has the most to bear.
  if cart.cribs > 0 {
    jack = soft.max_by(it => peaks[it] - plan.level_load(it)) else panic("some are soft")
    plan.strengths[jack] = max(rehearsal[0].loads()[jack], peaks[jack] - crib_strength)
    solution.insert(0, :crib(jack))
  }

  (House.new(plan, heights, corners), solution)
}

// The plan with the limits that the rehearsal needed, on ground that's too firm to sink. Every
// footing that might sink gives the foreman far more to try.
fn firm_plan(sturdy: Plan, rehearsal: [House]) -> Plan {
  var limits: List<Size> = List.filled(sturdy.walls.size, 2)
  for house in rehearsal {
    for index, wall in sturdy.walls { limits[index] = max(limits[index], house.slope(wall).abs()) }
  }

  plan = Plan { ..sturdy, walls: grid_walls(sturdy.columns, rows, index => limits[index]) }
  strengths = List.filled_by(
    plan.jack_count(),
    jack => max(plan.heaviest_load(jack), plan.level_load(jack) + 9),
  )
  Plan { ..plan, strengths }
}

fn peak_load(rehearsal: [House], jack: Jack) -> Int {
  rehearsal.map(house => house.loads()[jack]).max() else panic("a rehearsal has a start")
}

// The low jacks come first, since furniture rolls to them, and then the lightest.
fn soft_jacks(plan: Plan, heights: [Height], peaks: [Int]) -> List<Jack> {
  var jacks: List<Jack> = List.filled_by(heights.size, jack => jack)
  jacks.sort_by(jack => (heights[jack] >= finish, peaks[jack] - plan.level_load(jack)))
  jacks[..soft_footings]
}
