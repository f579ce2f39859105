// The page after a killed browser. It opens with older saves, and the latest come back a moment
// later, as an outside change. The scripts in test/ kill a real browser.
import json
import random
import test_tabs { BrowserTab, open_blank_tab, open_tab }
import ./player { click_each, open_muted, pump, stars_on_lane, tally, tilt_cottage_solution, title }
import ./progress { Progress }
import ./street

with test_tabs

fn open_with(saved: Progress, address: Str, browser: Str = "tab") -> BrowserTab {
  tab = open_tab("/", browser: browser)
  tab.store(:unsent, "progress", json.encode(saved))
  tab.visit(address)
  tab
}

fn bring_back(tab: BrowserTab, saved: Progress) {
  tab.store(:unsent, "progress", json.encode(saved))
}

fn all_that_shows(tab: BrowserTab) -> List<Text> {
  [tab.address(), title(tab), tally(tab), stars_on_lane(tab)]
}

// Wins or pumps in the first four houses.
fn play_on(edit saved: Progress, edit rng: random.Rng, count: Int) {
  for _ in 0..count {
    job = street.jobs[rng.below(4)]
    moves = if rng.below(3) == 0 { job.solution[..2] } else { job.solution[..] }
    saved.record(job.replay(moves))
  }
}

test "whatever a kill held back, an address ends up showing what it would have without one" {
  set_time_limit(2m)
  var rng = random.new(each(0..8))
  address = each("/", "/?house=nowhere", "/?house=tilt-cottage")
  var saved = Progress {}
  play_on(edit saved, edit rng, rng.below(3))
  killed = open_with(saved, address)
  play_on(edit saved, edit rng, 4)
  bring_back(killed, saved)
  expect all_that_shows(killed) == all_that_shows(open_with(saved, address, browser: "closed"))
}

const cottage_won = Progress { stars: Map.of(["tilt-cottage"], id => (Text(id), 3)) }

test "the house that's chosen again leaves no extra step for Back" {
  tab = open_tab("/?house=bog-end")
  tab.visit("/")
  bring_back(tab, cottage_won)
  expect tab.address() == "/?house=plasterers-pride"
  tab.back()
  expect title(tab) == "Bog End"
}

test "a player who has made a move, or picked a house, is left where they are" {
  tab = open_muted("/")
  (pumps, buttons, id) = each<(Str, List<Text>, Str)>(
    ("C1", [], "tilt-cottage"),
    ("C1", ["Undo"], "tilt-cottage"),
    (tilt_cottage_solution, [], "tilt-cottage"),
    ("", ["Houses", "Bog End, 0 stars"], "bog-end"),
  )
  pump(tab, pumps)
  for label in buttons { tab.click(label) }
  bring_back(tab, cottage_won)
  expect tab.address() == "/?house={id}"
}

// A killed browser can lose `:local`, and afterward puts `:unsent` back a moment late.
test "stars that the page has shown aren't lost with what version 1 saved" {
  tab = open_muted("/?house=bog-end")
  pump(tab, "C1")
  is_heard = each(true, false)
  tab.store(:local, "progress", `{"stars":{"tilt-cottage":3},"unfinished":{}}`, is_heard: is_heard)
  if not is_heard { tab.reload() }
  expect stars_on_lane(tab) == "3 of 36 stars"
  tab.store(:local, "progress", none)
  tab.reload()
  expect stars_on_lane(tab) == "3 of 36 stars" and tally(tab).starts_with("1 ")
}

test "nor are those that are won just before the saves from a killed browser come back" {
  tab = open_muted("/?house=tilt-cottage")
  pump(tab, tilt_cottage_solution)
  tab.store(:unsent, "progress", `{"stars":{"bog-end":2}}`)
  expect stars_on_lane(tab) == "5 of 36 stars"
  tab.reload()
  expect stars_on_lane(tab) == "5 of 36 stars"
}

test "silence chosen in versions 1 to 3 doesn't undo a later choice that a kill held back" {
  tab = open_blank_tab()
  tab.store(:local, "muted", "true")
  tab.visit("/")
  tab.store(:unsent, "muted", "false")
  tab.reload()
  expect tab.is_visible("Turn sound off")
}

// Only `:unsent` outlasts a kill.
test "whatever is clicked, nothing is saved where a kill can undo it" {
  set_time_limit(3m)
  tab = open_muted("/?house=belt-and-braces")
  tab.set_frame_rate(4)
  click_each(tab, "Chock the piano")
  tab.run_random_steps(60)
  expect tab.stored_keys(:local) == [] and tab.stored_keys(:device) == []
  expect tab.stored_keys(:unsent).has("progress")
}
