import random
import test_tabs { css, open_blank_tab, open_tab, role, wait }
import ./player {
  description, heights, move_count, open_muted, open_touch_screen, pump, stars_shown, tally,
  text_of, tilt_cottage_solution,
}

with test_tabs

test "the plan shows each height, load and limit, and a pump moves the loads" {
  tab = open_muted("/")
  expect heights(tab) == "4 3 2 4 3 2"
  expect tab.texts(css(".jack .load")) == ["7/15", "9/18", "7/15", "7/15", "9/18", "5/15"]
  expect tab.texts(css(".wall .limit")) == List.filled(7, "±2")
  expect tab.attribute(css(".piece"), "aria-label") == "The bookcase, 2 tonnes on C1"

  pump(tab, "C1")
  expect heights(tab) == "4 3 3 4 3 2"
  expect tab.texts(css(".jack .load")) == ["7/15", "8/18", "7/15", "7/15", "9/18", "6/15"]
  expect tab.attribute(css(".piece"), "aria-label") == "The bookcase, 2 tonnes on C2"
  expect tally(tab) == "1 6 0 2/3"
}

test "a wall is marked at its limit, cracks past it, and is mended only by Undo" {
  tab = open_muted("/")
  pump(tab, "A1")
  expect tab.attribute(css(".wall.at-limit"), "aria-label") == "Wall A1 to B1, limit 2"
  pump(tab, "A1 B1")
  expect tab.attribute(css(".wall.cracked"), "aria-label") == "Wall A1 to B1, cracked"
  expect tally(tab) == "3 6 1 0/3"
  tab.click("Undo")
  tab.click("Undo")
  expect tally(tab) == "1 6 0 1/3"
}

test "Redo and Restart can be undone, and a new pump forgets what could be redone" {
  tab = open_muted("/")
  expect tab.is_disabled("Undo") and tab.is_disabled("Redo") and tab.is_disabled("Restart")
  pump(tab, "C1 C2")
  tab.click("Restart")
  expect heights(tab) == "4 3 2 4 3 2"
  tab.click("Undo")
  tab.click("Undo")
  expect heights(tab) == "4 3 3 4 3 2"
  tab.click("Redo")
  expect heights(tab) == "4 3 3 4 3 3" and tally(tab) == "2 6 0 2/3"
  pump(tab, "B1")
  expect tab.is_disabled("Redo")
}

test "a jack rises before the furniture rolls, and Undo in between leaves nothing to come" {
  tab = open_muted("/")
  tab.click("Pump C1")
  expect heights(tab) == "4 3 3 4 3 2"
  expect tab.attribute(css(".piece"), "aria-label") == "The bookcase, 2 tonnes on C1"
  tab.click("Undo")
  always(() => heights(tab) == "4 3 2 4 3 2", () => wait(2s))
  expect tab.attribute(css(".piece"), "aria-label") == "The bookcase, 2 tonnes on C1"
}

test "pointing at a jack forecasts its pump, and the report afterward agrees" {
  tab = open_muted("/")
  tab.hover("Pump C1")
  expect tab.texts(css("#forecast")) == ["If C1 goes up, the bookcase rolls to C2."]

  // C1 gains two tonnes of wall but loses the bookcase, so only B1 and C2 change.
  expect tab.texts(css(".change")) == ["−1 t", "+1 t"]
  expect tab.texts(css("#jack-1 .change")) == ["−1 t"]
  pump(tab, "C1")
  expect tab.texts(css("#report"))
    == ["C1 goes up a notch, the bookcase rolls to C2 and a door swings free."]
  tab.hover(css("h1"))
  expect tab.count(css("#forecast, #refusal, .change")) == 0
}

test "a pump that would crack a wall marks that wall first" {
  tab = open_muted("/")
  pump(tab, "A1")
  expect tab.texts(css("#forecast")) == ["If A1 goes up, wall A1–B1 cracks."]
  expect tab.attribute(css(".wall.doomed"), "aria-label") == "Wall A1 to B1, limit 2"
}

test "a wall that has cracked isn't marked as about to" {
  tab = open_muted("/")
  pump(tab, "A1 A1")
  expect tab.count(css(".wall.cracked")) == 1
  expect tab.attribute(css(".wall.doomed"), "aria-label") == "Wall A1 to A2, limit 2"
}

test "there's no forecast, and no result, until a pump has played out" {
  tab = open_muted("/")
  tab.click("Pump C1")
  expect tab.count(css("#forecast, #refusal, .change")) == 0
  wait(2s)
  expect tab.count(css("#forecast")) == 1

  pump(tab, "C2 B1 B2 C1")
  tab.click("Pump C2")
  expect not tab.is_visible("Dead level!")
  wait(2s)
  expect tab.is_visible("Dead level!")
}

test "the count of pumps is marked only once it's over par" {
  tab = open_muted("/")
  pump(tab, "A1 A2 C1 C2 B1 B2")
  expect tab.count(css(".tally .over")) == 0
  pump(tab, "C1")
  expect tab.texts(css(".tally .over dd")) == ["7"]
}

test "a jack at the top of its travel says so, and costs no pump" {
  tab = open_muted("/")
  pump(tab, "A1 A1 A1")
  tab.click(css("#footing-0"))
  expect heights(tab) == "7 3 2 4 3 2" and tally(tab) == "3 6 2 1/3"
  expect text_of(tab, "#refusal") == "A1 won't go any higher." and tab.count(css("#forecast")) == 0
}

test "a level house with no cart says nothing to a click, unless the jack is at the top" {
  tab = open_muted("/")
  pump(tab, tilt_cottage_solution)
  tab.click(css("#footing-0"))
  expect tab.count(css("#forecast, #refusal")) == 0 and move_count(tab) == "6"
  expect description(tab, "Pump A1") == "Height 4, carrying 6 tonnes on soil that bears 15"

  tab.click("Play again")
  pump(tab, "C1 C2 A1 A2 B1 B2 ".repeat(3) + tilt_cottage_solution)
  expect heights(tab) == "7 7 7 7 7 7" and stars_shown(tab) == "2 of 3 stars"
  tab.click(css("#footing-0"))
  expect tab.texts(role(:alert)) == ["A1 won't go any higher."] and move_count(tab) == "24"
}

test "a hint names a jack until the next pump, and after a mistake offers to take it back" {
  tab = open_muted("/?house=piano-teachers")
  pump(tab, "C2 C1 C1")
  tab.click("Hint")
  expect tab.is_visible("“I'd pump B1 next.”")
  expect tab.texts(css(".advised .name")) == ["B1", "B1"]

  pump(tab, "B2 C2")
  expect tab.count(css(".hint, .advised")) == 0
  tab.click("Hint")
  tab.click("Take back 2 pumps")
  expect heights(tab) == "4 2 4 4 3 2" and tab.count(css(".hint")) == 0
  tab.click("Undo")
  expect heights(tab) == "4 2 4 4 4 3"
}

test "the arrows move over the plan and stop at its edges, and letters undo, redo and restart" {
  tab = open_muted("/")
  tab.focus("Pump B1")
  for key in ["right", "right", "up", "enter", "down", "down", "space", "left", "enter"] {
    tab.press(key)
  }

  expect heights(tab) == "4 3 3 4 4 3"
  tab.press("z")
  expect heights(tab) == "4 3 3 4 3 3"
  tab.press("y")
  expect heights(tab) == "4 3 3 4 4 3"
  tab.press("r")
  tab.press("h")
  expect heights(tab) == "4 3 2 4 3 2" and tab.is_visible("“I'd pump C1 next.”")
}

test "the help opens and closes, and keys don't reach the game behind it" {
  tab = open_muted("/")
  pump(tab, "C1")
  tab.click("How to play")
  expect tab.has_text(css("dialog"), "Footings sink.")
  tab.press("r")
  tab.press("escape")
  expect tab.count(css("dialog")) == 0 and heights(tab) == "4 3 3 4 3 2"
}

test "the largest house fits a phone, with jacks that are big enough to tap" {
  set_time_limit(2m)
  tab = open_muted("/?house=crooked-manor")
  tab.resize(360, 740)
  expect not tab.overflows_horizontally(css("html"))
  expect tab.bounding_boxes(css(".jack")).all(box => box.width >= 44.0)
}

test "a tap pumps a jack, and leaves no forecast behind" {
  set_time_limit(2m)
  tab = open_blank_tab()
  tab.add_touch_screen()
  tab.visit("/")
  tab.tap("Pump C1")
  wait(2s)
  expect heights(tab) == "4 3 3 4 3 2" and tab.count(css("#forecast, #refusal, .change")) == 0
}

test "a tap that's refused says why, and leaves no forecast behind after a Restart" {
  set_time_limit(2m)
  tab = open_touch_screen("/")
  for _ in 0..4 { tab.tap(css("#footing-0")) }
  wait(2s)
  expect text_of(tab, "#refusal") == "A1 won't go any higher." and tab.count(css("#forecast")) == 0
  tab.tap("Restart")
  expect tab.texts(css("#forecast, #refusal, .change")) == []
}

test "a finger never hovers, so no taps leave a jack aimed at" {
  set_time_limit(3m)
  tab = open_touch_screen("/")
  tab.set_frame_rate(2)

  // These end where taps are refused: with two jacks at the top, and with the house level.
  pumps = each("0 0 0 3 3 3", "2 5 1 4 2 5")
  for jack in pumps.words() { tab.tap(css("#footing-{jack}")) }

  var rng = random.new(1)
  for _ in 0..12 {
    jack = css("#{["jack", "footing"][rng.below(2)]}-{3 * rng.below(2)}")
    (away, back) = [("Undo", "Redo"), ("Restart", "Undo")][rng.below(2)]
    for target in [jack, Text(away), Text(back)] {
      tab.tap(target)
      wait(1s)
      expect tab.count(css(".aimed, .change")) == 0
    }
  }
}

test "the scene keeps its size when a hint and a forecast fill a short window" {
  set_time_limit(2m)
  tab = open_muted("/?house=four-square")
  tab.resize(1100, 560)
  height = tab.bounding_box(css(".scene")).height
  tab.click("Hint")
  tab.hover("Pump B3")
  expect tab.count(css("#forecast")) == 1 and tab.bounding_box(css(".scene")).height == height
}

test "with the sound on, sinking, cracking, rolling and winning all play out" {
  set_time_limit(2m)
  tab = open_tab("/?house=piano-teachers")
  tab.set_frame_rate(5)
  pump(tab, "B1")
  pump(tab, "A1")
  expect heights(tab) == "5 2 2 4 3 1" and tally(tab) == "2 8 1 1/3"

  tab.visit("/?house=tilt-cottage")
  pump(tab, "C1")
  pump(tab, "C2 B1 B2 C1 C2")
  expect tab.is_visible("Dead level!") and tab.browser_messages() == []
}
