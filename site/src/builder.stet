// Makes up a plot or a day from a seed, as rehearsal.stet explains. Don't change the order of the
// random draws here: it decides the house at every such address that's been shared.
import random { Rng }
import ./house { Height, House }
import ./job { Job, Paint }
import ./plan { Jack }
import ./rehearsal { Draft, finish, firm_strength, rehearse, shuffled_moves, sturdy_house }
import ./settle { settled }

const drafts_per_house = 24
const trials_per_draft = 12

pub fn build(seed: Int, id: Str, title: Str, brief: Str) -> Job {
  var rng = random.new(seed)
  (columns, rows) = [(3, 2), (4, 2), (3, 3)][rng.below(3)]
  var hardest: Draft? = none, fewest_wins = trials_per_draft + 1
  for _ in 0..drafts_per_house {
    candidate = draft(edit rng, columns, rows)
    var wins = 0
    for _ in 0..trials_per_draft {
      if novice_levels(edit rng, candidate.start) { wins += 1 }
    }

    if wins < fewest_wins {
      hardest = candidate
      fewest_wins = wins
    }
  }

  chosen = hardest else panic("the first draft is always kept")
  paint = Paint.all[rng.below(Paint.all.size)]
  Job { id, title, brief, paint, start: chosen.start, solution: chosen.solution }
}

fn draft(edit rng: Rng, columns: Size, rows: Size) -> Draft {
  // One jack is at the finishing height already, and the rest are up to three notches below it.
  var heights: List<Height> = List.filled_by(columns * rows, _ => finish - 1 - rng.below(5) / 2)
  heights[rng.below(heights.size)] = finish

  solution = shuffled_moves(edit rng, heights)
  sturdy = sturdy_house(edit rng, columns, heights)
  least_limits: List<Size> = List.filled_by(sturdy.plan.walls.size, _ => 1 + rng.below(2))
  rehearsed = rehearse(sturdy, solution, least_limits)

  // The soil bears what the rehearsal needed, and is firm except under the two lightest jacks.
  var plan = copy rehearsed.plan
  jacks = List.filled_by(heights.size, jack => jack)
  soft = jacks.sorted_by(jack => rehearsed.extra_load(jack))[..2]
  for jack, peak in rehearsed.peaks {
    least = if soft.has(jack) { plan.level_load(jack) } else { firm_strength(plan, jack) }
    plan.strengths[jack] = max(peak, least)
  }

  Draft { start: House.new(plan, heights, sturdy.corners), solution }
}

// A novice pumps any low jack that does no harm at once, and never looks further ahead.
fn novice_levels(edit rng: Rng, start: House) -> Bool {
  var house = start
  while not house.is_level() {
    var low =
      List.filled_by(house.heights.size, jack => jack).filter(jack => house.heights[jack] < finish)
    rng.shuffle(edit low)
    jack = low.first_where(it => is_harmless(house, it)) else return false
    house = settled(house, :pump(jack))
  }

  true
}

fn is_harmless(house: House, jack: Jack) -> Bool {
  after = settled(house, :pump(jack))
  after.crack_count() == 0 and after.heights.sum() > house.heights.sum()
}
