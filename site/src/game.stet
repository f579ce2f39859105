// The job in hand, and all that the player can do to it.
import extra/undo
import ./job { Attempt, Job }
import ./plan { Jack }
import ./street

pub var job: Job = street.jobs[0]
pub var attempt = Attempt { house: street.jobs[0].start }
var history = undo.History<Attempt>.new()

pub live shown = @attempt.house
pub live depths = @job.depths(@attempt.pumps, @shown)
pub live can_undo = @history.can_undo()
pub live can_redo = @history.can_redo()

pub fn pump(jack: Jack) {
  before = @attempt
  if @attempt.pump(jack).is_empty() { return }
  @history.record(before)
}

pub fn take_back() { @history.undo(edit @attempt) }

pub fn redo() { @history.redo(edit @attempt) }

// Starting over is a step like any other, so Undo takes it back.
pub fn start_over() {
  fresh = Attempt { house: @job.start }
  @history.change(edit @attempt, it => it = fresh)
}
