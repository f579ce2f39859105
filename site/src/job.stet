// A job is a house to straighten, and an attempt is how far the player has got with it.
import ./house { House }
import ./move { Move, can_make }
import ./outcome { Outcome }
import ./plan { Jack }
import ./settle { Beat, chocks_and_cribs_hold, play_out }

pub type Paint = sage | rose | sky | butter | lilac

pub data Job {
  id: Text,
  title: Text,
  brief: Text,
  paint: Paint,
  start: House,
  // Moves that level the house without a crack. Their number is the job's par.
  solution: List<Move>,
}

pub fn Job.par(self) -> Size { @solution.size }

// Other files can't build an Attempt or write its fields, so this holds on the page too, and in all
// that Undo brings back. That's why it's enough to save the moves.
pub type Attempt {
  pub readonly job: Frozen<Job>,
  pub readonly house: House,
  pub readonly moves: List<Move>,
}
  claim identical(played(@job.start, @moves), some(@house))

// The house that these moves lead to, or none unless every one of them can be made.
pub spec fn played(start: House, moves: [Move]) -> House? {
  last = moves.last() else return start
  after_move(try played(start, moves[..moves.size - 1]), last)
}

spec fn after_move(house: House, move: Move) -> House? {
  if house.is_level() or not can_make(house, move) { return none }
  Outcome.of(house, move).map(outcome => outcome.after())
}

pub fn Attempt.new(job: Job) -> Attempt {
  claim identical(result.job, Frozen.of(job)) and result.moves.is_empty()

  Attempt { job: Frozen.of(job), house: job.start, moves: [] }
}

// Returns all that happened, which is nothing if the move can't be made or the house is level
// already.
pub fn Attempt.make(edit self, move: Move) -> ignorable List<Beat> {
  claim result.is_empty() == (not can_make(old @house, move) or (old @house).is_level())
  claim if result.is_empty() {
    identical(self, old self)
  } else {
    @moves == old @moves + [move] and identical(@house, result[result.size - 1].house)
  }

  claim result.is_empty() or identical(result, play_out(old @house, move))
  claim identical(@job, old @job)

  if not can_make(@house, move) or @house.is_level() { return [] }
  beats = play_out(@house, move)
  @house = beats[beats.size - 1].house
  @moves.push(move)
  beats
}

// The attempt that these moves lead to. Any that can't be made are passed over.
pub fn Job.replay(self, moves: [Move]) -> Attempt {
  claim identical(result.job, Frozen.of(self))
  claim if played(@start, moves) is some(house) {
    result.moves == moves and identical(result.house, house)
  }

  var attempt = Attempt(self)
  for at, move in moves {
    invariant played(@start, moves[..at]) is none or attempt.moves == moves[..at]

    attempt.make(move)
  }

  attempt
}

pub proof fn an_attempt_is_the_replay_of_its_moves(attempt: Attempt) {
  claim identical(attempt.job.replay(attempt.moves), attempt)
}

// The attempt as it was, `count` moves ago.
pub fn Attempt.earlier(self, count: Size) -> Attempt {
  require count <= @moves.size
  claim identical(result.job, @job) and result.moves == @moves[..@moves.size - count]

  proof first_moves_can_be_made(@job.start, @moves, @moves.size - count)
  @job.replay(@moves[..@moves.size - count])
}

proof fn first_moves_can_be_made(start: House, moves: [Move], count: Int) {
  require played(start, moves) is not none and 0 <= count <= moves.size
  claim played(start, moves[..count]) is not none

  if count < moves.size {
    first_moves_can_be_made(start, moves[..moves.size - 1], count)
  }
}

// The attempt as if this footing had never been cribbed. There's none unless the crib was wasted,
// which is when the other moves lead to the same house without it.
pub fn Attempt.without_crib(self, jack: Jack) -> Attempt? {
  spec rest = @moves.filter(move => move != :crib(jack))
  claim (result is not none)
    == (not @house.is_level()
      and @house.cribs.placed.get(jack) == true
      and played(@job.start, rest) is some(other)
      and is_uncribbed(@house, jack, other))

  // Laying the crib no longer counts, and every other move stands.
  claim if result is some(after) {
    identical(after.job, @job) and after.moves == rest and after.moves.size == @moves.size - 1
  }

  // Nothing sinks, rolls, cracks or heals, and no star is won or lost.
  claim if result is some(after) {
    is_uncribbed(@house, jack, after.house) and after.stars(@job.par()) == @stars(@job.par())
  }

  if @house.is_level() or @house.cribs.placed.get(jack) != true { return none }

  var house = copy @house
  house.cribs.pull_out(jack)
  others = @moves.filter(move => move != :crib(jack))
  replayed = @job.replay(others)
  proof cribs_are_laid_once(@job.start, @moves, jack)
  proof cribs_are_laid_once(@job.start, replayed.moves, jack)
  if replayed.moves == others and replayed.house == house { replayed } else { none }
}

// One crib has gone from its footing to the cart, and nothing else has changed.
spec fn is_uncribbed(before: House, jack: Jack, after: House) -> Bool {
  identical(after.plan, before.plan)
    and identical(after, House { ..before, cribs: after.cribs })
    and after.cribs.on_cart == before.cribs.on_cart + 1
    and every other, was_cribbed in before.cribs.placed {
      after.cribs.placed[other] == (was_cribbed and other != jack)
    }
}

// A crib that wasn't there at the start was laid by just one move.
proof fn cribs_are_laid_once(start: House, moves: [Move], jack: Jack) {
  require played(start, moves) is not none
  claim played(start, moves) is some(house)
    and moves.count(move => move == :crib(jack)) + cribs_under(start, jack)
      == cribs_under(house, jack)

  if moves.size > 0 {
    cribs_are_laid_once(start, moves[..moves.size - 1], jack)
    if played(start, moves[..moves.size - 1]) is some(before) {
      chocks_and_cribs_hold(
        before,
        moves[moves.size - 1],
        play_out(before, moves[moves.size - 1]).size - 1,
      )
    }
  }
}

spec fn cribs_under(house: House, jack: Jack) -> Int {
  if house.cribs.placed.get(jack) == true { 1 } else { 0 }
}

// What came of the last of these moves.
pub fn Job.last_outcome(self, moves: [Move]) -> Outcome? {
  claim if not moves.is_empty() and played(@start, moves) is some(house) {
    result is some(outcome) and identical(outcome.after(), house)
  }

  last = try moves.last()
  Outcome.of(@replay(moves[..moves.size - 1]).house, last)
}

// How far each footing has sunk, if these moves have led to this house.
pub fn Job.depths(self, moves: [Move], house: House) -> List<Int> {
  List.filled_by(house.heights.size, jack => {
    @start.heights[jack] + moves.sum(move => move.rise_at(jack)) - house.heights[jack]
  })
}

pub type Stars = Int where 0 <= it <= 3

// A level house earns one star, whole plaster a second, and doing both within par a third.
pub fn Attempt.stars(self, par: Size) -> Stars {
  claim (result >= 1) == @house.is_level()
  claim (result >= 2) == (@house.is_level() and not @house.cracks.has(true))
  claim (result == 3) == (result >= 2 and @moves.size <= par)

  if not @house.is_level() { return 0 }
  if @house.crack_count() > 0 { return 1 }
  if @moves.size > par { 2 } else { 3 }
}
