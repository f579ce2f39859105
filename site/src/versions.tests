// What earlier versions have saved, or go on saving from a tab that was left open. saves.stet
// numbers them.
import json
import random
import test_tabs { BrowserTab, open_blank_tab }
import ./player {
  click_each, count_after_reload, heights, move_count, open_muted, plasterers_pride_solution, pump,
  stars_on_lane, tally, tilt_cottage_for_one_star, tilt_cottage_for_two_stars,
  tilt_cottage_solution,
}
import ./progress { Progress }
import ./street

with test_tabs

// Versions 1 and 2 both save progress in this form.
const old_progress = `{"stars":{"tilt-cottage":3},"unfinished":{"bog-end":[2,5]}}`

test "what version 1 saved is carried on, and doesn't come back once it's undone" {
  tab = open_blank_tab()
  tab.store(:local, "progress", old_progress)
  tab.visit("/")
  expect tab.address() == "/?house=plasterers-pride"
  tab.click("Turn sound off")
  pump(tab, "A2")
  tab.visit("/?house=bog-end")
  expect move_count(tab) == "2"
  tab.click("Restart")
  expect count_after_reload(tab) == "0"
  tab.click("Houses")
  expect tab.is_visible("Tilt Cottage, 3 stars")
}

test "until its first save, a tab follows one that's still running version 1" {
  tab = open_muted("/?house=bog-end")
  tab.store(:local, "progress", old_progress)
  pump(tab, "B1")
  expect count_after_reload(tab) == "3"
}

test "a star that's won in a tab of version 1 counts, though today's has saved since" {
  tab = open_blank_tab()
  tab.store(:local, "progress", `{"stars":{"tilt-cottage":3},"unfinished":{}}`)
  tab.visit("/?house=bog-end")
  tab.click("Turn sound off")
  pump(tab, "C1")
  tab.store(:local, "progress", `{"stars":{"tilt-cottage":3,"plasterers-pride":3},"unfinished":{}}`)
  expect count_after_reload(tab) == "1" and stars_on_lane(tab) == "6 of 36 stars"
}

test "the front page passes over the houses that were won in either version" {
  tab = open_muted("/?house=plasterers-pride")
  pump(tab, plasterers_pride_solution)
  tab.visit("/?house=tilt-cottage")
  tab.store(:local, "progress", `{"stars":{"tilt-cottage":3},"unfinished":{}}`, is_heard: false)
  tab.visit("/")
  expect tab.address() == "/?house=bog-end" and stars_on_lane(tab) == "6 of 36 stars"
}

test "two pumps on Bog End, saved by version 2, can still be undone" {
  tab = open_muted("/")
  tab.store(:unsent, "progress", old_progress)
  tab.visit("/?house=bog-end")
  expect heights(tab) == "4 3 3 3 2 3" and move_count(tab) == "2"
  click_each(tab, "Undo, Undo")
  expect heights(tab) == "4 3 2 3 2 2"
}

// Ways to level the first two houses: the house's place on the street, its stars and the pumps.
const wins: List<(Int, Int, Text)> = [
  (0, 1, tilt_cottage_for_one_star),
  (0, 2, tilt_cottage_for_two_stars),
  (0, 3, tilt_cottage_solution),
  (1, 3, plasterers_pride_solution),
]

// As version 1 saves a win. It also leaves Bog End two pumps in.
fn win_in_version_1(tab: BrowserTab, id: Str, stars: Int) {
  var saved = json.decode<Progress>(tab.stored(:local, "progress") else `{}`)
  saved.stars[id] = max(saved.stars_for(id), stars)
  tab.store(
    :local,
    "progress",
    "\{\"stars\":{json.encode(saved.stars)},\"unfinished\":\{\"bog-end\":[2,5]}}",
  )
}

fn expect_stars(tab: BrowserTab, best: [Int]) {
  tab.click("Houses")
  for at, stars in best {
    expect tab.is_visible("{street.jobs[at].title}, {stars.with_noun("star", "stars")}")
  }

  tab.click("Close")
}

test "whichever version saves when, a house has its best stars, and today's moves stand" {
  set_time_limit(3m)
  var rng = random.new(each(0..10))
  var best = [0, 0, 0]
  var has_saved_today = false
  var pumps_in_bog_end = 0
  tab = open_muted("/?house=bog-end")
  tab.set_frame_rate(2)
  for _ in 0..5 {
    (at, stars, pumps) = wins[rng.below(wins.size)]
    if rng.below(2) == 0 {
      win_in_version_1(tab, street.jobs[at].id, stars)
      if not has_saved_today { pumps_in_bog_end = 2 }
    } else {
      tab.visit("/?house={street.jobs[at].id}")
      pump(tab, pumps)
      tab.visit("/?house=bog-end")
      tab.press("r")
      pump(tab, "C1")
      (has_saved_today, pumps_in_bog_end) = (true, 1)
    }

    best[at] = max(best[at], stars)
    expect_stars(tab, best)
    expect tally(tab).starts_with("{pumps_in_bog_end} ")
    tab.visit("/")
    expect tab.address() == "/?house={street.jobs[best.find(0) else panic("Bog End has none")].id}"
    expect_stars(tab, best)
    tab.visit("/?house=bog-end")
  }
}

test "a tab that saves version 1's stars still follows a move that it had missed" {
  tab = open_muted("/?house=bog-end")
  pump(tab, "C1")
  tab.store(:unsent, "progress", `{"unfinished":{"bog-end":[2,5]}}`, is_heard: false)
  win_in_version_1(tab, "tilt-cottage", 3)
  tab.store(:unsent, "progress", tab.stored(:unsent, "progress"))
  expect tally(tab).starts_with("2 ")
}

test "the sound stays as versions 1 to 3 left it, until it's changed in this one" {
  (was_muted, offered, other) =
    each(("true", "Turn sound on", "Turn sound off"), ("false", "Turn sound off", "Turn sound on"))
  tab = open_blank_tab()
  tab.store(:local, "muted", was_muted)
  tab.visit("/")
  tab.click(offered)
  tab.reload()
  expect tab.is_visible(other)
}
