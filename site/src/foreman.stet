// The foreman gives hints. He looks for a way to three stars that ends with the house at the same
// height as the job's own solution, or higher, so he may miss one that ends lower.
import ./house { Height, House }
import ./job { Job }
import ./move { Move, can_make }
import ./plan { Corner }
import ./settle { settled }

pub type Advice = make(Move) | take_back(count: Size)

// The next move, or else the fewest moves to take back. There's no advice for a level house.
pub fn advise(job: Job, moves: [Move]) -> Advice? {
  claim (result is none) == job.replay(moves).house.is_level()
  claim if result is some(:take_back(count)) { 1 <= count <= moves.size }

  if job.replay(moves).house.is_level() { return none }

  var search = Search { finish: job.replay(job.solution).house.heights[0] }
  for kept in reverse 0..=min(moves.size, job.par() - 1) {
    next = if moves[..kept] == job.solution[..kept] {
      job.solution[kept]
    } else {
      search.first_move(job.replay(moves[..kept]).house, job.par() - kept) else continue
    }

    return if kept == moves.size { :make(next) } else { :take_back(moves.size - kept) }
  }

  panic("a job's solution works from its start")
}

type Search {
  finish: Height,
  // For each house that's been tried, the most moves that were too few to level it.
  dead_ends: Map<(List<Height>, List<Corner>), Int> = Map(),
}

// The first of at most `allowed` moves that level the house without a crack.
fn Search.first_move(edit self, house: House, allowed: Int) -> Move? {
  finish = @finish
  needed = house.heights.sum(height => max(0, finish - height))
  if allowed < max(needed, 1) or house.crack_count() > 0 { return none }

  key = (copy house.heights, copy house.corners)
  if allowed <= (@dead_ends.get(key) else 0) { return none }

  for jack, height in house.heights {
    move = Move.pump(jack)
    is_wasted = height >= finish and allowed == needed
    if is_wasted or not can_make(house, move) { continue }
    after = settled(house, move)
    is_done = after.is_level() and after.crack_count() == 0
    if is_done or @first_move(after, allowed - 1) is not none { return move }
  }

  @dead_ends[key] = allowed
  none
}
