// What the browser remembers from one visit to the next. saves.stet says where, and in which
// versions.
import json { Json }
import ./job { Attempt, Stars }
import ./move { Move, as_pumps }
import ./plan { Jack }

// The maps are keyed by a job's id.
pub data Progress {
  stars: Map<Text, Stars> = Map(),
  // The pumps so far in each house that isn't level yet, and has had no other move.
  unfinished: Map<Text, List<Jack>> = Map(),
  // The moves so far in the rest. They're kept apart because version 2, in a tab that was left
  // open, would find all of its progress unreadable if they were among the pumps.
  mixed: Map<Text, List<Move>> = Map(),
}

pub Progress is Json

pub fn Progress.stars_for(self, id: Str) -> Stars {
  claim result == if @stars.has(id) { @stars[id] } else { 0 }

  @stars.get(id) else 0
}

pub fn Progress.with_stars_of(self, other: Progress) -> Progress {
  // Each house has the better of its stars, and no moves are taken from the other.
  claim every id: Text {
    result.stars_for(id) == max(@stars_for(id), other.stars_for(id))
  }

  claim identical(result.unfinished, @unfinished) and identical(result.mixed, @mixed)

  var best = copy self
  for id, earned in other.stars {
    if earned > best.stars_for(id) { best.stars[id] = earned }
  }

  best
}

// The moves to make again when a house is opened.
pub fn Progress.moves_for(self, id: Str) -> List<Move> {
  claim if @mixed.has(id) {
    result == @mixed[id]
  } else if @unfinished.has(id) {
    result == as_pumps(@unfinished[id])
  } else {
    result.is_empty()
  }

  @mixed.get(id) else as_pumps(@unfinished.get(id) else [])
}

// Whether this attempt is what's saved for its house. A level one is saved as no moves at all.
pub fn Progress.has_saved(self, attempt: Attempt) -> Bool {
  saved = attempt.job.replay(@moves_for(attempt.job.id)).moves
  saved == attempt.moves or (saved.is_empty() and attempt.house.is_level())
}

pub fn Progress.record(edit self, attempt: Attempt) {
  // Stars are never lost, however badly a house is played again.
  claim every id, earned in old @stars { @stars_for(id) >= earned }
  claim @stars_for(attempt.job.id)
    == max((old self).stars_for(attempt.job.id), attempt.stars(attempt.job.par()))

  // Unfinished work is kept exactly, and a house that was leveled starts afresh.
  claim @moves_for(attempt.job.id) == if attempt.house.is_level() { [] } else { attempt.moves }
  claim @has_saved(attempt)

  // Playing one house never touches another's stars or moves.
  claim every other: Text {
    if other != attempt.job.id {
      @stars.get(other) == (old @stars).get(other)
        and @unfinished.get(other) == (old @unfinished).get(other)
        and @mixed.get(other) == (old @mixed).get(other)
    }
  }

  job = attempt.job
  earned = attempt.stars(job.par())
  if earned > @stars_for(job.id) { @stars[job.id] = earned }
  _ = @unfinished.swap_remove(job.id)
  _ = @mixed.swap_remove(job.id)
  if earned > 0 or attempt.moves.is_empty() { return }

  jacks = attempt.moves.filter_map(move => move.pumped_jack())
  if as_pumps(jacks) == attempt.moves {
    @unfinished[job.id] = jacks
  } else {
    @mixed[job.id] = attempt.moves
  }
}
