// Makes up a house from a seed. It picks an order of pumps first, and then makes the soil and the
// plaster just strong enough for that order, so there's always a way to three stars.
import random { Rng }
import ./house { Height, House }
import ./job { Job, Paint }
import ./move { as_pumps }
import ./plan { Corner, Furniture, Jack, Piece, Plan, grid_walls, room_jacks }
import ./settle { settled }

const finish: Height = 4
const drafts_per_house = 24
const trials_per_draft = 12

// While an order of pumps is rehearsed, this is every strength and every limit.
pub const unbreakable = 99

data Draft { start: House, solution: List<Jack> }

pub fn build(seed: Int, id: Str, title: Str, brief: Str) -> Job {
  var rng = random.new(seed)
  (columns, rows) = [(3, 2), (4, 2), (3, 3)][rng.below(3)]
  var hardest: Draft? = none, fewest_wins = trials_per_draft + 1
  for _ in 0..drafts_per_house {
    candidate = draft(edit rng, columns, rows)
    var wins = 0
    for _ in 0..trials_per_draft {
      if novice_levels(edit rng, candidate.start) { wins += 1 }
    }

    if wins < fewest_wins {
      hardest = candidate
      fewest_wins = wins
    }
  }

  chosen = hardest else panic("the first draft is always kept")
  paint = Paint.all[rng.below(Paint.all.size)]
  Job { id, title, brief, paint, start: chosen.start, solution: as_pumps(chosen.solution) }
}

fn draft(edit rng: Rng, columns: Size, rows: Size) -> Draft {
  // One jack is at the finishing height already, and the rest are up to three notches below it.
  var heights: List<Height> = List.filled_by(columns * rows, _ => finish - 1 - rng.below(5) / 2)
  heights[rng.below(heights.size)] = finish

  var solution = List<Jack>()
  for jack, height in heights { solution.extend(List.filled(finish - height, jack)) }

  rng.shuffle(edit solution)

  pieces = furnish(edit rng, columns, rows)
  corners = pieces.map(piece => starting_corner(piece, heights))
  walls = grid_walls(columns, rows, _ => unbreakable)
  sturdy = Plan { columns, strengths: heights.map(_ => unbreakable), walls, pieces }
  var rehearsal: List<House> = [House.new(sturdy, heights, corners)]
  for step, jack in solution { rehearsal.push(settled(rehearsal[step], :pump(jack))) }

  Draft { start: House.new(weakened(edit rng, sturdy, rehearsal), heights, corners), solution }
}

pub fn furnish(edit rng: Rng, columns: Size, rows: Size) -> List<Piece> {
  var rooms = List<Jack>()
  for jack in 0..columns * (rows - 1) {
    if jack % columns < columns - 1 { rooms.push(jack) }
  }

  rng.shuffle(edit rooms)
  kinds = rng.sample(Furniture.all, min(rooms.size, 2 + rng.below(2)))
  List.filled_by(kinds.size, i => Piece { kind: kinds[i], jacks: room_jacks(rooms[i], columns) })
}

pub fn starting_corner(piece: Piece, heights: [Height]) -> Corner {
  [0, 1, 2, 3].min_by(corner => heights[piece.jacks[corner]]) else panic("a room has corners")
}

// The plan with the limits that the rehearsal needed, and soft soil under its two lightest jacks.
fn weakened(edit rng: Rng, sturdy: Plan, rehearsal: [House]) -> Plan {
  var peaks = List.filled(sturdy.jack_count(), 0)
  var limits: List<Size> = List.filled_by(sturdy.walls.size, _ => 1 + rng.below(2))
  for house in rehearsal {
    for jack, load in house.loads() { peaks[jack] = max(peaks[jack], load) }
    for index, wall in sturdy.walls { limits[index] = max(limits[index], house.slope(wall).abs()) }
  }

  jacks = List.filled_by(peaks.size, jack => jack)
  soft = jacks.sorted_by(jack => peaks[jack] - sturdy.level_load(jack))[..2]
  strengths = jacks.map(
    jack => max(peaks[jack], sturdy.level_load(jack) + (if soft.has(jack) { 0 } else { 9 }))
  )
  Plan {
    ..sturdy,
    strengths,
    walls: grid_walls(sturdy.columns, sturdy.rows(), index => limits[index]),
  }
}

// A novice pumps any low jack that does no harm at once, and never looks further ahead.
fn novice_levels(edit rng: Rng, start: House) -> Bool {
  var house = start
  while not house.is_level() {
    var low =
      List.filled_by(house.heights.size, jack => jack).filter(jack => house.heights[jack] < finish)
    rng.shuffle(edit low)
    jack = low.first_where(it => is_harmless(house, it)) else return false
    house = settled(house, :pump(jack))
  }

  true
}

fn is_harmless(house: House, jack: Jack) -> Bool {
  after = settled(house, :pump(jack))
  after.crack_count() == 0 and after.heights.sum() > house.heights.sum()
}
