// A job is a house to straighten, and an attempt is how far the player has got with it.
import ./house { House }
import ./outcome { Outcome }
import ./plan { Jack }
import ./pump { Beat, can_pump, pump }

pub type Paint = sage | rose | sky | butter | lilac

pub data Job {
  id: Text,
  title: Text,
  brief: Text,
  paint: Paint,
  start: House,
  // Pumps that level the house without a crack. Their number is the job's par.
  solution: List<Jack>,
}

pub fn Job.par(self) -> Size { @solution.size }

pub data Attempt { house: House, pumps: List<Jack> = [] }

// Returns all that happened, which is nothing if the jack can't go up or the house is level
// already.
pub fn Attempt.pump(edit self, jack: Jack) -> ignorable List<Beat> {
  claim result.is_empty() == (not can_pump(old @house, jack) or (old @house).is_level())
  claim if result.is_empty() {
    identical(self, old self)
  } else {
    @pumps == old @pumps + [jack] and identical(@house, result[result.size - 1].house)
  }

  claim result.is_empty() or identical(result, pump(old @house, jack))

  if not can_pump(@house, jack) or @house.is_level() { return [] }
  beats = pump(@house, jack)
  @house = beats[beats.size - 1].house
  @pumps.push(jack)
  beats
}

// The attempt that these pumps lead to. Any that can't be made are passed over.
pub fn Job.replay(self, pumps: [Jack]) -> Attempt {
  var attempt = Attempt { house: @start }
  for jack in pumps { attempt.pump(jack) }

  attempt
}

// What came of the last of these pumps.
pub fn Job.last_outcome(self, pumps: [Jack]) -> Outcome? {
  last = try pumps.last()
  Outcome.of(@replay(pumps[..pumps.size - 1]).house, last)
}

// How far each footing has sunk, if these pumps have led to this house.
pub fn Job.depths(self, pumps: [Jack], house: House) -> List<Int> {
  var depths =
    List.filled_by(house.heights.size, jack => @start.heights[jack] - house.heights[jack])
  for jack in pumps { depths[jack] += 1 }

  depths
}

pub type Stars = Int where 0 <= it <= 3

// A level house earns one star, whole plaster a second, and doing both within par a third.
pub fn Attempt.stars(self, par: Size) -> Stars {
  claim (result >= 1) == @house.is_level()
  claim (result >= 2) == (@house.is_level() and not @house.cracks.has(true))
  claim (result == 3) == (result >= 2 and @pumps.size <= par)

  if not @house.is_level() { return 0 }
  if @house.crack_count() > 0 { return 1 }
  if @pumps.size > par { 2 } else { 3 }
}
