// What the browser remembers from one visit to the next.
import json { Json }
import ./job { Attempt, Job, Stars }
import ./plan { Jack }

// Both maps are keyed by a job's id.
pub data Progress {
  stars: Map<Text, Stars> = Map(),
  // The pumps so far in each house that isn't level yet.
  unfinished: Map<Text, List<Jack>> = Map(),
}

pub Progress is Json

pub fn Progress.stars_for(self, id: Str) -> Stars { @stars.get(id) else 0 }

pub fn Progress.record(edit self, job: Job, attempt: Attempt) {
  // Stars are never lost, however badly a house is played again.
  claim every id, earned in old @stars { @stars_for(id) >= earned }
  claim @stars_for(job.id) == max((old self).stars_for(job.id), attempt.stars(job.par()))

  earned = attempt.stars(job.par())
  if earned > @stars_for(job.id) { @stars[job.id] = earned }
  if earned > 0 or attempt.pumps.is_empty() {
    _ = @unfinished.swap_remove(job.id)
  } else {
    @unfinished[job.id] = attempt.pumps
  }
}
