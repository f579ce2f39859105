// The foreman gives hints. In a house with a cart, he finds a way to three stars if there is one.
// In the others, he looks for one that ends with the house at the same height as the job's own
// solution, or higher, so he may miss one that ends lower.
import ./house { Height, House, top_notch }
import ./job { Job }
import ./move { Move, as_pumps, can_make }
import ./plan { Corner, Jack }
import ./settle { settled }

pub type Advice = make(Move) | rewind(count: Size)

// The next move, or else the fewest moves to take back. There's no advice for a level house.
pub fn advise(job: Job, moves: [Move]) -> Advice? {
  claim (result is none) == job.replay(moves).house.is_level()
  claim if result is some(:rewind(count)) { 1 <= count <= moves.size }

  if job.replay(moves).house.is_level() { return none }

  var search = Search(job)
  for kept in reverse 0..=min(moves.size, job.par() - 1) {
    next = if moves[..kept] == job.solution[..kept] {
      job.solution[kept]
    } else {
      search.first_move(job.replay(moves[..kept]).house, job.par() - kept) else continue
    }

    return if kept == moves.size { :make(next) } else { :rewind(moves.size - kept) }
  }

  panic("a job's solution works from its start")
}

// Whether fewer moves than par can level a house that has a cart, without a crack.
pub fn can_beat_par(job: Job) -> Bool {
  var search = Search(job)
  search.first_move(job.start, job.par() - 1) is not none
}

type Search {
  // The heights at which he looks to finish.
  finishes: List<Height>,
  moves: List<Move>,
  heaviest_loads: List<Int>,
  // For each house that's been tried, the most moves that were too few to level it.
  dead_ends: Map<(List<Height>, List<Corner>, List<Bool>, List<Bool>), Int> = Map(),
}

fn Search.new(job: Job) -> Search {
  plan = job.start.plan
  jacks: List<Jack> = List.filled_by(plan.jack_count(), jack => jack)
  var moves = as_pumps(jacks)
  var finishes = [job.replay(job.solution).house.heights[0]].list()
  if plan.has_cart() {
    finishes = List.filled_by(top_notch + 1, height => height)
    for jack in jacks { moves.extend([:let_down(jack), :crib(jack)]) }
    for piece in 0..plan.pieces.size { moves.extend([:chock(piece), :unchock(piece)]) }
  }

  Search { finishes, moves, heaviest_loads: jacks.map(jack => plan.heaviest_load(jack)) }
}

// A height to finish at, and how many moves can be spent on anything but getting there.
data Aim { finish: Height, spare: Int }

// The first of at most `allowed` moves that level the house without a crack.
fn Search.first_move(edit self, house: House, allowed: Int) -> Move? {
  if allowed < 1 or house.crack_count() > 0 { return none }
  var aims = List<Aim>()
  for finish in @finishes {
    spare = allowed - @moves_needed(house, finish)
    if spare >= 0 { aims.push(Aim { finish, spare }) }
  }

  if aims.is_empty() { return none }
  key = (copy house.heights, copy house.corners, copy house.chocks.placed, copy house.cribs.placed)
  if allowed <= (@dead_ends.get(key) else 0) { return none }

  for move in @moves.filter(it => can_make(house, it) and aims.any(aim => @suits(house, it, aim))) {
    after = settled(house, move)
    is_done = after.is_level() and after.crack_count() == 0
    if is_done or @first_move(after, allowed - 1) is not none { return move }
  }

  @dead_ends[key] = allowed
  none
}

// No fewer will do. A jack that's too high costs nothing if its footing might sink.
fn Search.moves_needed(self, house: House, finish: Height) -> Int {
  var needed = 0
  for jack, height in house.heights {
    if height < finish or @stays_up(house, jack) { needed += (finish - height).abs() }
  }

  needed
}

// Whether the move can be afforded. One that goes the wrong way may have to be made good, too.
fn Search.suits(self, house: House, move: Move, aim: Aim) -> Bool {
  match move {
    :pump(jack) if house.heights[jack] < aim.finish => true
    :pump(jack) => aim.spare >= (if @stays_up(house, jack) { 2 } else { 1 })
    :let_down(jack) if house.heights[jack] <= aim.finish => aim.spare >= 2
    :let_down(jack) => aim.spare >= 1 or @stays_up(house, jack)
    :crib(jack) => aim.spare >= 1 and not @stays_up(house, jack)
    :chock(_) | :unchock(_) => aim.spare >= 1
  }
}

// Whether the jack comes down only by being let down. Without a cart, the house may finish higher
// than he aims, so that a high jack needn't come down at all.
fn Search.stays_up(self, house: House, jack: Jack) -> Bool {
  house.plan.has_cart() and @heaviest_loads[jack] <= house.strength(jack)
}
