// The job in hand, and all that the player can do to it.
import router
import storage
import extra/undo
import ./foreman { Advice, advise }
import ./house { House }
import ./job { Attempt, Job }
import ./move { Move }
import ./outcome { Outcome }
import ./plan { Jack }
import ./progress { Progress }
import ./settle { Beat, Event }
import ./sound
import ./street

// Only `:unsent` outlasts a browser that's killed. Earlier versions saved in `:local`, and what
// they left there stands in until the first save.
live saved_earlier = storage.slot("progress", Progress {}, on.outside_change: catch_up())

live saved =
  storage.slot("progress", @saved_earlier.value, area: :unsent, on.outside_change: catch_up())

pub live progress = @saved.value

pub var attempt = Attempt(street.jobs[0])
pub live job = @attempt.job
var history = undo.History<Attempt>.new()

// Page tests check this after every event, so it covers controls that are added later.
tested claim @progress.has_saved(@attempt)

// A move counts at once, but what it sets off is shown a beat at a time. This is the current beat.
var playing: House? = none

// The jack that the pointer or the keyboard's focus is on.
pub var aimed: Jack? = none

// A jack that just wouldn't go up. A finger never hovers, so this is how the page knows to say why.
pub var refused: Jack? = none

// The foreman's advice, which is dropped as soon as the house changes.
pub var advice: Advice? = none

pub live shown = @playing else @attempt.house
pub live depths = @job.depths(@attempt.moves, @shown)
pub live can_undo = @history.can_undo()
pub live can_redo = @history.can_redo()
pub live is_level = @playing is none and @attempt.house.is_level()
pub live latest = @job.last_outcome(@attempt.moves)

// There's no forecast while a move is playing out, since it wouldn't fit the numbers on the plan.
pub live forecast: Outcome? = if @playing is none and not @is_level and @aimed is some(jack) {
  Outcome.of(@attempt.house, :pump(jack))
} else {
  none
}

live house_in_address = router.query("house") else ""

// A reload, Back and a link that's sent to a friend all go by the address alone.
tested claim @house_in_address == @job.id

task follow_address {
  restart on @house_in_address

  chosen = street.job_named(@house_in_address) else first_unsolved()
  open(chosen)
  if chosen.id != @house_in_address { router.replace("?house={chosen.id}") }
}

fn first_unsolved() -> Job {
  street.jobs.first_where(it => @progress.stars_for(it.id) == 0) else street.jobs[0]
}

// Takes a job up where it was left, with its moves there to undo.
fn open(chosen: Job) {
  stop_playing()
  @attempt = Attempt(chosen)
  @aimed = none
  @refused = none
  @advice = none
  @history.clear()
  for move in @progress.moves_for(chosen.id) { _ = make_and_record(move) }
}

// If another tab has played this house, the next move here would otherwise save over its work.
fn catch_up() {
  if not @progress.has_saved(@attempt) { open(@job) }
}

// Everything that changes the attempt ends here.
fn note_change() {
  @refused = none
  @advice = none
  so_far = @attempt
  @saved.change(it => it.record(so_far))
}

pub fn aim(jack: Jack) { @aimed = jack }

pub fn stop_aiming(jack: Jack) {
  if @aimed == jack { @aimed = none }
  if @refused == jack { @refused = none }
}

pub fn pump(jack: Jack) {
  beats = make_and_record(:pump(jack))
  if beats.is_empty() {
    @refused = jack
    return
  }

  note_change()
  play(beats)
}

fn make_and_record(move: Move) -> List<Beat> {
  before = @attempt
  beats = @attempt.make(move)
  if not beats.is_empty() { @history.record(before) }
  beats
}

action play(beats: List<Beat>) {
  restart if running

  for beat in beats {
    @playing = beat.house
    sound.play(beat.event)
    await sleep(time_to_show(beat.event))
  }

  @playing = none
  if @attempt.house.is_level() { sound.play_fanfare() }
}

table time_to_show(event: Event) -> Duration {
  :move(_) => 260ms
  :crack => 300ms
  :roll  => 480ms
  :sink  => 420ms
}

fn stop_playing() {
  play.stop()
  @playing = none
}

// Goes straight to the attempt as it now is, with nothing to play out.
fn jump() {
  stop_playing()
  note_change()
}

pub fn take_back() {
  if @history.undo(edit @attempt) { jump() }
}

pub fn redo() {
  if @history.redo(edit @attempt) { jump() }
}

// This is one step like any other, so Undo reverses it.
pub fn take_back_several(count: Size) {
  earlier = @attempt.earlier(count)
  @history.change(edit @attempt, it => it = earlier)
  jump()
}

pub fn start_over() { take_back_several(@attempt.moves.size) }

pub fn ask_foreman() { @advice = advise(@job, @attempt.moves) }
