// What the page saves, and what a reload brings back.
import json
import random
import test_tabs { BrowserTab, css, open_blank_tab, wait }
import ./helpers { job_at, open_moves }
import ./job { Attempt, Job }
import ./move { Move }
import ./player {
  cart_with_one_crib, click_each, empty_cart, heights, make, move_count, open_muted,
  plasterers_pride_solution, pump, stars_on_lane, text_of, tilt_cottage_solution,
}
import ./progress { Progress }

with test_tabs

fn count_after_reload(tab: BrowserTab) -> Text {
  tab.reload()
  move_count(tab)
}

test "Undo is saved" {
  tab = open_muted("/")
  pump(tab, "C1")
  tab.click("Undo")
  expect count_after_reload(tab) == "0"
}

test "Redo is saved" {
  tab = open_muted("/")
  pump(tab, "C1")
  tab.click("Undo")
  tab.click("Redo")
  expect count_after_reload(tab) == "1"
}

test "Restart is saved, and so is taking pumps back for the foreman" {
  tab = open_muted("/?house=piano-teachers")
  pump(tab, "C2 C1 C1 B2 C2")
  tab.click("Hint")
  tab.click("Take back 2 pumps")
  expect count_after_reload(tab) == "3"
  tab.click("Restart")
  expect count_after_reload(tab) == "0"
}

test "a pump and its stars are saved at once, before it has played out" {
  tab = open_muted("/?house=tilt-cottage")
  pump(tab, "C1 C2 B1 B2")
  tab.click("Pump C1")
  expect count_after_reload(tab) == "5"
  tab.click("Pump C2")
  expect count_after_reload(tab) == "0"
  tab.click("Houses")
  expect tab.is_visible("Tilt Cottage, 3 stars")
}

test "leveling one house keeps the pumps in another" {
  tab = open_muted("/?house=bog-end")
  pump(tab, "C1")
  tab.visit("/?house=tilt-cottage")
  pump(tab, tilt_cottage_solution)
  tab.visit("/?house=bog-end")
  expect heights(tab) == "4 3 3 3 2 2" and move_count(tab) == "1"
}

test "a wall that cracks as its jack sinks straight back is still cracked after a reload" {
  tab = open_muted("/?house=bath-house")
  pump(tab, "B2")
  tab.reload()
  expect heights(tab) == "5 3 5 4 3 2"
  expect tab.attribute(css(".wall.cracked"), "aria-label") == "Wall B2 to C2, cracked"
}

test "a tab that was left open doesn't save over the work that another has done on its house" {
  left_open = open_muted("/?house=bog-end")
  pump(left_open, "C1")
  other = open_muted("/?house=bog-end")
  pump(other, "C2 B1 C1")
  pump(left_open, "A2")
  expect count_after_reload(other) == "5"
  other.click("Undo")
  wait(1s)
  left_open.click("Undo")
  expect count_after_reload(other) == "3" and heights(left_open) == "4 4 3 3 2 3"
}

test "work on another house, in another tab, leaves this tab's result and its Redo alone" {
  (one, other) = (open_muted("/?house=tilt-cottage"), open_muted("/?house=bog-end"))
  pump(other, "C1 C2")
  other.click("Undo")
  pump(one, tilt_cottage_solution)
  other.click("Redo")
  wait(1s)
  expect one.is_visible("Dead level!") and move_count(other) == "2"
}

test "a house can still be leveled when nothing can be saved" {
  tab = open_muted("/?house=tilt-cottage")
  tab.set_storage_full(true)
  pump(tab, tilt_cottage_solution)
  expect tab.is_visible("Dead level!")
}

const from_earlier_version = `{"stars":{"tilt-cottage":3},"unfinished":{"bog-end":[2,5]}}`

test "what an earlier version saved is carried on, and doesn't come back once it's undone" {
  tab = open_blank_tab()
  tab.store(:local, "progress", from_earlier_version)
  tab.visit("/")
  expect tab.address() == "/?house=plasterers-pride"
  tab.click("Turn sound off")
  pump(tab, "A2")
  tab.visit("/?house=bog-end")
  expect move_count(tab) == "2"
  tab.click("Restart")
  expect count_after_reload(tab) == "0"
  tab.click("Houses")
  expect tab.is_visible("Tilt Cottage, 3 stars")
}

test "until its first save, a tab follows one that's still running an earlier version" {
  tab = open_muted("/?house=bog-end")
  tab.store(:local, "progress", from_earlier_version)
  pump(tab, "B1")
  expect count_after_reload(tab) == "3"
}

test "a star that's won in an early version's tab counts, though today's has saved since" {
  tab = open_blank_tab()
  tab.store(:local, "progress", `{"stars":{"tilt-cottage":3},"unfinished":{}}`)
  tab.visit("/?house=bog-end")
  tab.click("Turn sound off")
  pump(tab, "C1")
  tab.store(:local, "progress", `{"stars":{"tilt-cottage":3,"plasterers-pride":3},"unfinished":{}}`)
  expect count_after_reload(tab) == "1" and stars_on_lane(tab) == "6 of 36 stars"
}

test "the front page passes over the houses that were won in either version" {
  tab = open_muted("/?house=plasterers-pride")
  pump(tab, plasterers_pride_solution)
  tab.visit("/?house=tilt-cottage")
  tab.store(:local, "progress", `{"stars":{"tilt-cottage":3},"unfinished":{}}`, is_heard: false)
  tab.visit("/")
  expect tab.address() == "/?house=bog-end" and stars_on_lane(tab) == "6 of 36 stars"
}

test "two pumps on Bog End, saved before there were other moves, can still be undone" {
  tab = open_muted("/")
  tab.store(:unsent, "progress", from_earlier_version)
  tab.visit("/?house=bog-end")
  expect heights(tab) == "4 3 3 3 2 3" and move_count(tab) == "2"
  click_each(tab, "Undo, Undo")
  expect heights(tab) == "4 3 2 3 2 2"
}

test "two tabs take turns with every kind of move, and each keeps the tool in its hand" {
  (one, other) = (open_muted("/?house=belt-and-braces"), open_muted("/?house=belt-and-braces"))
  click_each(one, "Chock the piano, Crib")
  click_each(other, "Let down, Let A1 down")
  click_each(one, "Crib B2")
  expect text_of(other, "#cart") == empty_cart
  click_each(other, "Pull the piano's chock, Let C2 down")
  expect heights(one) == "3 2 4 4 2 4" and move_count(one) == "5"
  click_each(one, "Undo, Undo, Undo")
  expect text_of(other, "#cart") == cart_with_one_crib and move_count(other) == "2"
}

// A player's session, as plain lists of moves. Each house's list stands for what's saved.
data Model {
  jobs: List<Job>,
  moves: List<List<Move>> = [[], []],
  stars: List<Int> = [0, 0],
  at: Int = 0,
  undoable: List<List<Move>> = [],
  redoable: List<List<Move>> = [],
}

fn Model.attempt(self) -> Attempt { @jobs[@at].replay(@moves[@at]) }

fn Model.change_to(edit self, take moves: List<Move>) {
  if moves == @moves[@at] { return }
  @undoable.push(replace(edit @moves[@at], moves))
  @redoable = []
  @stars[@at] = max(@stars[@at], @attempt().stars(@jobs[@at].par()))
}

fn Model.open(edit self, at: Int) {
  if @attempt().house.is_level() { @moves[@at] = [] }
  @at = at
  @undoable = List.filled_by(@moves[at].size, count => @moves[at][..count].list())
  @redoable = []
}

fn expect_saved(tab: BrowserTab, model: Model) {
  saved = json.decode<Progress>(tab.stored(:unsent, "progress") else `{}`)
  for at, job in model.jobs {
    is_level = job.replay(model.moves[at]).house.is_level()
    expect saved.moves_for(job.id) == if is_level { [] } else { model.moves[at] }
    expect saved.stars_for(job.id) == model.stars[at]
  }
}

type Step = move | solve | undo | redo | restart | pause | reload | change_house | choose_crib

// Moves, Undo and Redo are the likeliest, so that the history gets deep.
const likely_steps: List<Step> = Step.all + [:move, :move, :move, :undo, :undo, :undo, :redo]

// The moves once a footing has been chosen with Crib in hand.
fn after_choosing(job: Job, moves: [Move], jack: Size) -> List<Move> {
  at = moves.find(:crib(jack)) else return job.replay(moves + [Move.crib(jack)]).moves
  others = moves[..at] + moves[at + 1..]
  (was, now) = (job.replay(moves).house, job.replay(others))
  is_wasted = now.moves == others
    and (now.house.heights, now.house.corners, now.house.cracks)
      == (was.heights, was.corners, was.cracks)
  if is_wasted and not was.is_level() { others } else { moves.list() }
}

test "after any moves, the page and what it has saved agree with plain lists of moves" {
  set_time_limit(5m)
  seed = each(0..14)
  var rng = random.new(seed)
  ids = match seed {
    0..=7 => ["tilt-cottage", "organists-hut"]
    8..=11 => ["belt-and-braces", "bog-end"]
    else => ["soft-corner", "sawyers-row"]
  }

  jobs = ids.map(id => job_at(id))
  var model = Model { jobs: jobs.list() }
  tab = open_muted("/?house={ids[0]}")
  tab.set_frame_rate(2)
  for _ in 0..60 {
    (job, moves) = (copy model.jobs[model.at], copy model.moves[model.at])
    match likely_steps[rng.below(likely_steps.size)] {
      :move if job.start.plan.has_cart() => {
        move = rng.choice(open_moves(model.attempt().house)) else panic("there's always a move")
        make(tab, move)
        model.change_to(job.replay(moves + [move]).moves)
      }
      :move => {
        jack = rng.below(job.start.heights.size)
        tab.click(css("#footing-{jack}"))
        model.change_to(job.replay(moves + [Move.pump(jack)]).moves)
      }
      :choose_crib => {
        if not job.start.plan.has_cart() { continue }
        cribbed = model.attempt().house.cribs.placed.find(true)
        jack = cribbed else rng.below(job.start.heights.size)
        make(tab, :crib(jack))
        model.change_to(after_choosing(job, moves, jack))
      }
      :solve => {
        tab.press("r")
        model.change_to([])
        for step, move in job.solution {
          make(tab, move)
          model.change_to(job.solution[..step + 1])
        }
      }
      :undo => {
        tab.press("z")
        if model.undoable.pop() is some(earlier) {
          model.redoable.push(moves)
          model.moves[model.at] = earlier
        }
      }
      :redo => {
        tab.press("y")
        if model.redoable.pop() is some(later) {
          model.undoable.push(moves)
          model.moves[model.at] = later
        }
      }
      :restart => {
        tab.press("r")
        model.change_to([])
      }
      :pause => {
        wait(4s)
        expect heights(tab) == model.attempt().house.heights.map(it => "{it}").join(" ")
      }
      :reload => {
        tab.reload()
        model.open(model.at)
      }
      :change_house => {
        model.open(1 - model.at)
        tab.click("Houses")
        tab.click(
          "{model.jobs[model.at].title}, {model.stars[model.at].with_noun("star", "stars")}"
        )
      }
    }

    expect move_count(tab) == "{model.moves[model.at].size}"
    expect tab.is_disabled("Undo") == model.undoable.is_empty()
    expect tab.is_disabled("Redo") == model.redoable.is_empty()
    expect_saved(tab, model)
  }
}
