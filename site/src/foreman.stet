// The foreman gives hints. He looks for a way to three stars that ends with the house at the same
// height as the job's own solution, or higher, so he may miss one that ends lower.
import ./house { Height, House }
import ./job { Job }
import ./plan { Corner, Jack }
import ./pump { can_pump, pumped }

pub type Advice = pump(Jack) | take_back(count: Size)

// The next pump, or else the fewest pumps to take back. There's no advice for a level house.
pub fn advise(job: Job, pumps: [Jack]) -> Advice? {
  claim (result is none) == job.replay(pumps).house.is_level()
  claim if result is some(:take_back(count)) { 1 <= count <= pumps.size }

  if job.replay(pumps).house.is_level() { return none }

  var search = Search { finish: job.replay(job.solution).house.heights[0] }
  for kept in reverse 0..=min(pumps.size, job.par() - 1) {
    next = if pumps[..kept] == job.solution[..kept] {
      job.solution[kept]
    } else {
      search.first_pump(job.replay(pumps[..kept]).house, job.par() - kept) else continue
    }

    return if kept == pumps.size { :pump(next) } else { :take_back(pumps.size - kept) }
  }

  panic("a job's solution works from its start")
}

type Search {
  finish: Height,
  // For each house that's been tried, the most pumps that were too few to level it.
  dead_ends: Map<(List<Height>, List<Corner>), Int> = Map(),
}

// The first of at most `allowed` pumps that level the house without a crack.
fn Search.first_pump(edit self, house: House, allowed: Int) -> Jack? {
  finish = @finish
  needed = house.heights.sum(height => max(0, finish - height))
  if allowed < max(needed, 1) or house.crack_count() > 0 { return none }

  key = (copy house.heights, copy house.corners)
  if allowed <= (@dead_ends.get(key) else 0) { return none }

  for jack, height in house.heights {
    is_wasted = height >= finish and allowed == needed
    if is_wasted or not can_pump(house, jack) { continue }
    after = pumped(house, jack)
    is_done = after.is_level() and after.crack_count() == 0
    if is_done or @first_pump(after, allowed - 1) is not none { return jack }
  }

  @dead_ends[key] = allowed
  none
}
