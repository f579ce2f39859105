// Makes up a house with a cart from a seed, as rehearsal.stet explains. Don't change the order of
// the random draws here, or what `can_beat_par` answers: they decide the house at every yard's
// address that's been shared.
import random { Rng }
import ./foreman { can_beat_par }
import ./house { Height, House, crib_strength }
import ./job { Job, Paint }
import ./plan { Cart, Jack }
import ./rehearsal {
  Draft, Rehearsal, finish, firm_strength, rehearse, shuffled_moves, sturdy_house,
}

const rows = 2
const least_par = 6

// A house is drawn from these heights. They keep par low, and so the foreman quick.
const height_pool: List<Height> = [2, 2, 3, 3, 4, 4, 4, 5, 5]
const soft_footings = 3
const least_limit = 2

const carts: List<Cart> = [Cart { chocks: 1 }, Cart { chocks: 1, cribs: 1 }, Cart { cribs: 1 }]
const drafts_per_cart = 60

// Keeps the first draft whose par can't be beaten, so that the cart isn't just a waste of moves. A
// chock seldom earns its move, so the carts end with one that has none.
pub fn build(seed: Int, id: Str, title: Str, brief: Str) -> Job {
  var rng = random.new(seed)
  paint = Paint.all[rng.below(Paint.all.size)]
  columns = 3 + rng.below(2)
  var latest: Job? = none
  for cart in carts[rng.below(2)..] {
    for _ in 0..drafts_per_cart {
      Draft { start, solution } = draft(edit rng, columns, cart)
      job = Job { id, title, brief, paint, start, solution }
      if job.par() >= least_par and not can_beat_par(job) { return job }
      latest = job
    }
  }

  latest else panic("there's always a draft")
}

fn draft(edit rng: Rng, columns: Size, cart: Cart) -> Draft {
  // One jack stays at the finishing height, so the house isn't level until the last move.
  var heights = rng.sample(height_pool, rows * columns - 1) + [finish]
  rng.shuffle(edit heights)

  var solution = shuffled_moves(edit rng, heights)
  sturdy = sturdy_house(edit rng, columns, heights, cart)
  if cart.chocks > 0 {
    solution.insert(rng.below(solution.size), :chock(rng.below(sturdy.plan.pieces.size)))
  }

  rehearsed = rehearse(sturdy, solution, List.filled(sturdy.plan.walls.size, least_limit))
  soft = soft_jacks(rehearsed, heights)

  // The other footings are too firm to sink. Each one that might gives the foreman far more to try.
  var plan = copy rehearsed.plan
  for jack, peak in rehearsed.peaks {
    firm = max(plan.heaviest_load(jack), firm_strength(plan, jack))
    plan.strengths[jack] = if soft.has(jack) { peak } else { firm }
  }

  // The crib goes under the soft footing that has the most to bear.
  if cart.cribs > 0 {
    jack = soft.max_by(it => rehearsed.extra_load(it)) else panic("some are soft")
    plan.strengths[jack] = max(sturdy.loads()[jack], rehearsed.peaks[jack] - crib_strength)
    solution.insert(0, :crib(jack))
  }

  Draft { start: House.new(plan, heights, sturdy.corners), solution }
}

// The low jacks come first, since furniture rolls to them, and then the lightest.
fn soft_jacks(rehearsed: Rehearsal, heights: [Height]) -> List<Jack> {
  var jacks: List<Jack> = List.filled_by(heights.size, jack => jack)
  jacks.sort_by(jack => (heights[jack] >= finish, rehearsed.extra_load(jack)))
  jacks[..soft_footings]
}
