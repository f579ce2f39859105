// A job is a house to straighten, and an attempt is how far the player has got with it.
import ./house { House }
import ./outcome { Outcome }
import ./plan { Jack }
import ./pump { Beat, can_pump, pump }

pub type Paint = sage | rose | sky | butter | lilac

pub data Job {
  id: Text,
  title: Text,
  brief: Text,
  paint: Paint,
  start: House,
  // Pumps that level the house without a crack. Their number is the job's par.
  solution: List<Jack>,
}

pub fn Job.par(self) -> Size { @solution.size }

// Other files can't build an Attempt or write its fields, so this holds on the page too, and in all
// that Undo brings back. That's why it's enough to save the pumps.
pub type Attempt {
  pub readonly job: Frozen<Job>,
  pub readonly house: House,
  pub readonly pumps: List<Jack>,
}
  claim identical(played(@job.start, @pumps), some(@house))

// The house that these pumps lead to, or none unless every one of them can be made.
pub spec fn played(start: House, pumps: [Jack]) -> House? {
  last = pumps.last() else return start
  after_pump(try played(start, pumps[..pumps.size - 1]), last)
}

spec fn after_pump(house: House, jack: Jack) -> House? {
  if house.is_level() or not can_pump(house, jack) { return none }
  Outcome.of(house, jack).map(outcome => outcome.after())
}

pub fn Attempt.new(job: Job) -> Attempt {
  claim identical(result.job, Frozen.of(job)) and result.pumps.is_empty()

  Attempt { job: Frozen.of(job), house: job.start, pumps: [] }
}

// Returns all that happened, which is nothing if the jack can't go up or the house is level
// already.
pub fn Attempt.pump(edit self, jack: Jack) -> ignorable List<Beat> {
  claim result.is_empty() == (not can_pump(old @house, jack) or (old @house).is_level())
  claim if result.is_empty() {
    identical(self, old self)
  } else {
    @pumps == old @pumps + [jack] and identical(@house, result[result.size - 1].house)
  }

  claim result.is_empty() or identical(result, pump(old @house, jack))
  claim identical(@job, old @job)

  if not can_pump(@house, jack) or @house.is_level() { return [] }
  beats = pump(@house, jack)
  @house = beats[beats.size - 1].house
  @pumps.push(jack)
  beats
}

// The attempt that these pumps lead to. Any that can't be made are passed over.
pub fn Job.replay(self, pumps: [Jack]) -> Attempt {
  claim identical(result.job, Frozen.of(self))
  claim if played(@start, pumps) is some(house) {
    result.pumps == pumps and identical(result.house, house)
  }

  var attempt = Attempt(self)
  for at, jack in pumps {
    invariant played(@start, pumps[..at]) is none or attempt.pumps == pumps[..at]

    attempt.pump(jack)
  }

  attempt
}

pub proof fn an_attempt_is_the_replay_of_its_pumps(attempt: Attempt) {
  claim identical(attempt.job.replay(attempt.pumps), attempt)
}

// The attempt as it was, `count` pumps ago.
pub fn Attempt.earlier(self, count: Size) -> Attempt {
  require count <= @pumps.size
  claim identical(result.job, @job) and result.pumps == @pumps[..@pumps.size - count]

  proof first_pumps_can_be_made(@job.start, @pumps, @pumps.size - count)
  @job.replay(@pumps[..@pumps.size - count])
}

proof fn first_pumps_can_be_made(start: House, pumps: [Jack], count: Int) {
  require played(start, pumps) is not none and 0 <= count <= pumps.size
  claim played(start, pumps[..count]) is not none

  if count < pumps.size {
    first_pumps_can_be_made(start, pumps[..pumps.size - 1], count)
  }
}

// What came of the last of these pumps.
pub fn Job.last_outcome(self, pumps: [Jack]) -> Outcome? {
  claim if not pumps.is_empty() and played(@start, pumps) is some(house) {
    result is some(outcome) and identical(outcome.after(), house)
  }

  last = try pumps.last()
  Outcome.of(@replay(pumps[..pumps.size - 1]).house, last)
}

// How far each footing has sunk, if these pumps have led to this house.
pub fn Job.depths(self, pumps: [Jack], house: House) -> List<Int> {
  var depths =
    List.filled_by(house.heights.size, jack => @start.heights[jack] - house.heights[jack])
  for jack in pumps { depths[jack] += 1 }

  depths
}

pub type Stars = Int where 0 <= it <= 3

// A level house earns one star, whole plaster a second, and doing both within par a third.
pub fn Attempt.stars(self, par: Size) -> Stars {
  claim (result >= 1) == @house.is_level()
  claim (result >= 2) == (@house.is_level() and not @house.cracks.has(true))
  claim (result == 3) == (result >= 2 and @pumps.size <= par)

  if not @house.is_level() { return 0 }
  if @house.crack_count() > 0 { return 1 }
  if @pumps.size > par { 2 } else { 3 }
}
