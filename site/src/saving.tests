// What one tab saves, and what a reload brings back. tabs.tests has two tabs, versions.tests has
// earlier versions, and killed.tests has a killed browser.
import json
import random
import test_tabs { BrowserTab, css, open_tab, wait }
import ./helpers { job_at, open_moves }
import ./job { Attempt, Job }
import ./move { Move }
import ./player {
  count_after_reload, heights, make, move_count, open_muted, pump, tally, tilt_cottage_solution,
  title,
}
import ./progress { Progress }

with test_tabs

test "Undo is saved" {
  tab = open_muted("/")
  pump(tab, "C1")
  tab.click("Undo")
  expect count_after_reload(tab) == "0"
}

test "Redo is saved" {
  tab = open_muted("/")
  pump(tab, "C1")
  tab.click("Undo")
  tab.click("Redo")
  expect count_after_reload(tab) == "1"
}

test "Restart is saved, and so is taking pumps back for the foreman" {
  tab = open_muted("/?house=piano-teachers")
  pump(tab, "C2 C1 C1 B2 C2")
  tab.click("Hint")
  tab.click("Take back 2 pumps")
  expect count_after_reload(tab) == "3"
  tab.click("Restart")
  expect count_after_reload(tab) == "0"
}

test "a pump and its stars are saved at once, before it has played out" {
  tab = open_muted("/?house=tilt-cottage")
  pump(tab, "C1 C2 B1 B2")
  tab.click("Pump C1")
  expect count_after_reload(tab) == "5"
  tab.click("Pump C2")
  expect count_after_reload(tab) == "0"
  tab.click("Houses")
  expect tab.is_visible("Tilt Cottage, 3 stars")
}

test "leveling one house keeps the pumps in another" {
  tab = open_muted("/?house=bog-end")
  pump(tab, "C1")
  tab.visit("/?house=tilt-cottage")
  pump(tab, tilt_cottage_solution)
  tab.visit("/?house=bog-end")
  expect heights(tab) == "4 3 3 3 2 2" and move_count(tab) == "1"
}

test "a wall that cracks as its jack sinks straight back is still cracked after a reload" {
  tab = open_muted("/?house=bath-house")
  pump(tab, "B2")
  tab.reload()
  expect heights(tab) == "5 3 5 4 3 2"
  expect tab.attribute(css(".wall.cracked"), "aria-label") == "Wall B2 to C2, cracked"
}

test "a house can still be leveled when nothing can be saved" {
  tab = open_muted("/?house=tilt-cottage")
  tab.set_storage_full(true)
  pump(tab, tilt_cottage_solution)
  expect tab.is_visible("Dead level!")
}

test "each house keeps its unfinished work, through a reload and a visit to another" {
  tab = open_muted("/?house=bog-end")
  pump(tab, "C1 C2")
  tab.click("Houses")
  tab.click("Foursquare, 0 stars")
  expect title(tab) == "Foursquare" and tally(tab) == "0 14 0 2/4" and tab.is_disabled("Undo")
  expect tab.count(css("dialog")) == 0

  tab.back()
  expect heights(tab) == "4 3 3 3 2 3"
  tab.reload()
  tab.click("Undo")
  expect heights(tab) == "4 3 3 3 2 2" and tally(tab) == "1 8 0 1/3"
}

test "saved pumps that don't fit the house are passed over" {
  tab = open_muted("/")
  tab.store(:unsent, "progress", `{"stars":{},"unfinished":{"tilt-cottage":[2,99,5]}}`)
  tab.reload()
  expect heights(tab) == "4 3 3 4 3 3" and tally(tab) == "2 6 0 2/3"
}

test "the sound can be turned off, and stays off" {
  tab = open_tab("/")
  tab.click("Turn sound off")
  tab.reload()
  tab.click("Turn sound on")
  expect tab.is_visible("Turn sound off")
}

// A player's session, as plain lists of moves. Each house's list stands for what's saved.
data Model {
  jobs: List<Job>,
  moves: List<List<Move>> = [[], []],
  stars: List<Int> = [0, 0],
  at: Int = 0,
  undoable: List<List<Move>> = [],
  redoable: List<List<Move>> = [],
}

fn Model.attempt(self) -> Attempt { @jobs[@at].replay(@moves[@at]) }

fn Model.change_to(edit self, take moves: List<Move>) {
  if moves == @moves[@at] { return }
  @undoable.push(replace(edit @moves[@at], moves))
  @redoable = []
  @stars[@at] = max(@stars[@at], @attempt().stars(@jobs[@at].par()))
}

fn Model.open(edit self, at: Int) {
  if @attempt().house.is_level() { @moves[@at] = [] }
  @at = at
  @undoable = List.filled_by(@moves[at].size, count => @moves[at][..count].list())
  @redoable = []
}

fn expect_saved(tab: BrowserTab, model: Model) {
  saved = json.decode<Progress>(tab.stored(:unsent, "progress") else `{}`)
  for at, job in model.jobs {
    is_level = job.replay(model.moves[at]).house.is_level()
    expect saved.moves_for(job.id) == if is_level { [] } else { model.moves[at] }
    expect saved.stars_for(job.id) == model.stars[at]
  }
}

type Step = move | solve | undo | redo | restart | pause | reload | change_house | choose_crib

// Moves, Undo and Redo are the likeliest, so that the history gets deep.
const likely_steps: List<Step> = Step.all + [:move, :move, :move, :undo, :undo, :undo, :redo]

// The moves once a footing has been chosen with Crib in hand.
fn after_choosing(job: Job, moves: [Move], jack: Size) -> List<Move> {
  at = moves.find(:crib(jack)) else return job.replay(moves + [Move.crib(jack)]).moves
  others = moves[..at] + moves[at + 1..]
  (was, now) = (job.replay(moves).house, job.replay(others))
  is_wasted = now.moves == others
    and (now.house.heights, now.house.corners, now.house.cracks)
      == (was.heights, was.corners, was.cracks)
  if is_wasted and not was.is_level() { others } else { moves.list() }
}

test "after any moves, the page and what it has saved agree with plain lists of moves" {
  set_time_limit(5m)
  seed = each(0..14)
  var rng = random.new(seed)
  ids = match seed {
    0..=7 => ["tilt-cottage", "organists-hut"]
    8..=11 => ["belt-and-braces", "bog-end"]
    else => ["soft-corner", "sawyers-row"]
  }

  jobs = ids.map(id => job_at(id))
  var model = Model { jobs: jobs.list() }
  tab = open_muted("/?house={ids[0]}")
  tab.set_frame_rate(2)
  for _ in 0..60 {
    (job, moves) = (copy model.jobs[model.at], copy model.moves[model.at])
    match likely_steps[rng.below(likely_steps.size)] {
      :move if job.start.plan.has_cart() => {
        move = rng.choice(open_moves(model.attempt().house)) else panic("there's always a move")
        make(tab, move)
        model.change_to(job.replay(moves + [move]).moves)
      }
      :move => {
        jack = rng.below(job.start.heights.size)
        tab.click(css("#footing-{jack}"))
        model.change_to(job.replay(moves + [Move.pump(jack)]).moves)
      }
      :choose_crib => {
        if not job.start.plan.has_cart() { continue }
        cribbed = model.attempt().house.cribs.placed.find(true)
        jack = cribbed else rng.below(job.start.heights.size)
        make(tab, :crib(jack))
        model.change_to(after_choosing(job, moves, jack))
      }
      :solve => {
        tab.press("r")
        model.change_to([])
        for step, move in job.solution {
          make(tab, move)
          model.change_to(job.solution[..step + 1])
        }
      }
      :undo => {
        tab.press("z")
        if model.undoable.pop() is some(earlier) {
          model.redoable.push(moves)
          model.moves[model.at] = earlier
        }
      }
      :redo => {
        tab.press("y")
        if model.redoable.pop() is some(later) {
          model.undoable.push(moves)
          model.moves[model.at] = later
        }
      }
      :restart => {
        tab.press("r")
        model.change_to([])
      }
      :pause => {
        wait(4s)
        expect heights(tab) == model.attempt().house.heights.map(it => "{it}").join(" ")
      }
      :reload => {
        tab.reload()
        model.open(model.at)
      }
      :change_house => {
        model.open(1 - model.at)
        tab.click("Houses")
        tab.click(
          "{model.jobs[model.at].title}, {model.stars[model.at].with_noun("star", "stars")}"
        )
      }
    }

    expect move_count(tab) == "{model.moves[model.at].size}"
    expect tab.is_disabled("Undo") == model.undoable.is_empty()
    expect tab.is_disabled("Redo") == model.redoable.is_empty()
    expect_saved(tab, model)
  }
}
