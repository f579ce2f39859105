// The job in hand, and all that the player can do to it.
import extra/undo { History }
import ./click { Answer, Preview, Request, Target }
import ./foreman { Advice, advise }
import ./house { House }
import ./job { Attempt, Job }
import ./move { Move }
import ./outcome { Outcome }
import ./plan { Jack }
import ./playback
import ./saves
import ./settle { Beat }
import ./street
import ./tool { Tool, tool_for }

// What Undo and Redo go between. Taking a crib back leaves no move to report, so it's noted here.
data Step { attempt: Attempt, crib_taken_back: Jack? = none }

var step = Step { attempt: Attempt(street.jobs[0]) }
var history = History<Step>.new()

pub live attempt = @step.attempt
pub live crib_taken_back = @step.crib_taken_back
pub live job = @attempt.job

pub var tool = Tool.pump

// What the pointer or the keyboard's focus is on.
pub var aimed: Target? = none

// Where a click was just refused. A finger never hovers, so this is how the page knows to say why.
var refused: Target? = none

// The foreman's advice, which is dropped as soon as the house changes.
pub var advice: Advice? = none

pub live shown = playback.playing else @attempt.house
pub live depths = @job.depths(@attempt.moves, @shown)
pub live can_undo = @history.can_undo()
pub live can_redo = @history.can_redo()
pub live is_level = playback.playing is none and @attempt.house.is_level()
pub live latest = @job.last_outcome(@attempt.moves)

pub fn pick_up(chosen: Tool) {
  @tool = chosen
  @refused = none
}

pub fn aim(target: Target) {
  @aimed = target
  @refused = none
}

pub fn stop_aiming(target: Target) {
  if @aimed == target { @aimed = none }
  if @refused == target { @refused = none }
}

// For each footing, what taking its crib back would leave. That takes a replay, so it's kept here.
live without_crib = List.filled_by(@attempt.house.heights.size, jack => @attempt.without_crib(jack))

pub fn request_at(target: Target) -> Request { Request.at(target, @tool, @attempt.house) }

fn answer_to(request: Request, house: House) -> Answer {
  request.answer(house, jack => @without_crib[jack] is not none)
}

// This goes by the house as it's shown, so that a button agrees with its numbers during a move.
pub fn looks_possible(request: Request) -> Bool { answer_to(request, @shown) is :granted }

// What a click here would do, or why it would be refused. There's no forecast while a move is
// playing out, since it wouldn't fit the numbers on the plan.
pub fn preview_at(target: Target) -> Preview? {
  if @attempt.house.is_level() { return none }
  request = request_at(target)
  if answer_to(request, @attempt.house) is :refused(reason) { return Preview { words: reason } }
  if playback.playing is none { request.preview(@attempt.house) } else { none }
}

pub live preview: Preview? = if @aimed is some(target) { preview_at(target) } else { none }
pub live forecast: Outcome? = @preview?.outcome

// Why what was just tried couldn't be done.
pub live refusal: Text? = match @refused {
  some(target) if answer_to(request_at(target), @attempt.house) is :refused(reason) => reason
  else => none
}

// Whether a click here would do as the foreman says.
pub fn is_advised(target: Target) -> Bool {
  @advice is some(:make(move)) and request_at(target) == :make(move)
}

pub fn work_on(target: Target) {
  request = request_at(target)
  if answer_to(request, @attempt.house) is not :granted {
    @refused = target
    return
  }

  match request {
    :make(move) => make(move)
    :take_crib_back(jack) => take_crib_back(jack)
  }
}

fn make(move: Move) {
  beats = make_undoably(move)
  note_change()
  playback.play(beats)
}

fn make_undoably(move: Move) -> List<Beat> {
  before = @step
  beats = @step.attempt.make(move)
  if beats.is_empty() { return beats }
  @step.crib_taken_back = none
  @history.record(before)
  beats
}

// This is one step like any other, so Undo reverses it.
fn take_crib_back(jack: Jack) {
  after = @without_crib[jack] else panic("this crib has to stay in")
  @history.change(edit @step, it => it = Step { attempt: after, crib_taken_back: jack })
  jump()
}

pub fn undo() {
  if @history.undo(edit @step) { jump() }
}

pub fn redo() {
  if @history.redo(edit @step) { jump() }
}

// Goes back several moves, for Restart or the foreman's offer. That's one step too.
pub fn rewind(count: Size) {
  earlier = @attempt.earlier(count)
  if count > 0 {
    @history.change(edit @step, it => it = Step { attempt: earlier })
  }

  jump()
}

pub fn start_over() { rewind(@attempt.moves.size) }

// He hands over the tool, so that a click on the jack that he points to does what he says.
pub fn ask_foreman() {
  @advice = advise(@job, @attempt.moves)
  if @advice is some(:make(move)) and tool_for(move) is some(needed) { pick_up(needed) }
}

// Takes a job up where it was left, with its moves there to undo.
pub fn open(chosen: Job) {
  playback.stop()
  @step = Step { attempt: Attempt(chosen) }
  @aimed = none
  @refused = none
  @advice = none
  @history.clear()
  for move in saves.progress.moves_for(chosen.id) { _ = make_undoably(move) }
}

// Goes straight to the attempt as it now is, with nothing to play out.
fn jump() {
  playback.stop()
  note_change()
}

// Everything that changes the attempt ends here.
fn note_change() {
  @refused = none
  @advice = none
  saves.record(@attempt)
}
