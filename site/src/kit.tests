// The moves of Quarry Road, on the page.
import test_tabs { css, open_tab, role, wait }
import ./player {
  cart_with_one_crib, click_each, description, empty_cart, heights, loads, move_count, open_muted,
  open_touch_screen, pump, stars_shown, tally, text_of, tilt_cottage_solution,
}

with test_tabs

const chocked_on_b2 = "The piano, 4 tonnes on B2, chocked. If the piano's chock is pulled, the piano rolls to B1 and B1 sinks 1 notch under 10 tonnes."

test "High Corner is met in the middle, and nothing on the way speaks of sinking" {
  tab = open_muted("/?house=high-corner")
  expect text_of(tab, ".tally dt").starts_with("Moves Par") and text_of(tab, "#cart") == empty_cart
  var said = List<Text>()
  for label in ["Pump C1", "Pump C2", "Let A1 down", "Let B1 down"] {
    if label == "Let A1 down" { tab.click("Let down") }
    tab.hover(label)
    said.push(text_of(tab, "#forecast, .change"))
    tab.click(label)
    said.push(text_of(tab, "#report"))
    expect tab.count(css(".harm")) == 0
    wait(4s)
  }

  expect said.all(words => not words.is_empty() and not words.contains("sink"))
  expect said[5] == "A1 is let down a notch." and tab.count(css(".mud")) == 0
  expect heights(tab) == "3 3 3 3 3 3" and loads(tab) == "6 9 6 6 13 6"
  expect stars_shown(tab) == "3 of 3 stars"
  expect tab.is_visible("It took 4 moves, and the plaster is whole. The owners are delighted.")
}

test "letting a jack down cracks a wall and sinks another footing, as the forecast said" {
  tab = open_muted("/?house=high-corner")
  click_each(tab, "Let down, Let B2 down")
  expect text_of(tab, "#forecast.harm")
    == "If B2 is let down, wall B1–B2 cracks and A2 sinks 1 notch under 7 tonnes."
  expect text_of(tab, ".change.sinks") == "sinks" and text_of(tab, "#jack-3 .change") == "sinks"
  click_each(tab, "Let B2 down")
  expect text_of(tab, "#report.harm")
    == "B2 is let down a notch, wall B1–B2 cracks and A2 sinks 1 notch under 7 tonnes."
  expect heights(tab) == "4 4 2 2 1 2" and loads(tab) == "8 14 4 5 8 7"
  expect tab.count(css(".mud")) == 1 and tab.count(css("#footing-3 .mud")) == 1
}

test "a jack won't go below 0, and an empty cart has no chock" {
  tab = open_muted("/?house=high-corner")
  click_each(tab, "Let down, Let C1 down")
  expect tab.attribute(css(".wall.cracked"), "aria-label") == "Wall B1 to C1, cracked"
  click_each(tab, "Let C1 down")
  tab.click(css("#footing-2"))
  expect tab.texts(role(:alert)) == ["C1 won't go any lower."]
  tab.focus("Chock the piano")
  tab.press("enter")
  expect tab.texts(role(:alert)) == ["There's no chock on the cart."]
  expect heights(tab) == "4 4 0 3 3 2" and tally(tab).starts_with("2 4 ")
}

test "a chocked piano stays put through a reload, and the house is finished with its chock in" {
  tab = open_muted("/?house=runaway-piano")
  expect text_of(tab, "#cart") == "On the cart: 1 chock, 0 cribs"
  click_each(tab, "Pump B2, Chock the piano, Pump B2")
  for _ in 0..2 {
    expect tab.attribute(css(".piece.chocked"), "aria-description") == chocked_on_b2
    expect loads(tab) == "7 6 7 6 14 6" and text_of(tab, "#cart") == empty_cart
    expect tally(tab).starts_with("3 4 ")
    tab.reload()
  }

  pump(tab, "B1")
  expect heights(tab) == "4 4 4 4 4 4" and stars_shown(tab) == "3 of 3 stars"
  tab.focus("Pull the piano's chock")
  tab.press("enter")
  expect tab.texts(role(:alert)) == ["The house is level, so it takes no more moves."]
  expect tab.count(css(".piece.chocked")) == 1 and tally(tab).starts_with("4 4 ")
}

test "pulling a chock lets the piano roll, and Undo wedges it again" {
  tab = open_muted("/?house=runaway-piano")
  click_each(tab, "Pump B2, Chock the piano, Pump B2, Pull the piano's chock")
  expect text_of(tab, "#report")
    == "The piano's chock is pulled, the piano rolls to B1 and B1 sinks 1 notch under 10 tonnes."
  expect heights(tab) == "4 2 4 4 4 4" and loads(tab) == "8 7 8 6 11 6"
  expect tally(tab).starts_with("4 4 ") and text_of(tab, "#cart") == "On the cart: 1 chock, 0 cribs"
  tab.click("Undo")
  expect tab.attribute(css(".piece"), "aria-description") == chocked_on_b2
  expect heights(tab) == "4 3 4 4 4 4" and text_of(tab, "#cart") == empty_cart
}

test "a crib raises the strength wherever it's shown, and Play again puts it back on the cart" {
  tab = open_muted("/?house=soft-corner")
  click_each(tab, "Pump C2, Pump C2, Crib, Crib A2")
  expect text_of(tab, "#footing-3 .load, #jack-3 .load") == "7/11 7/11"
  expect tab.is_visible(role(:img, "A crib under A2"))
  expect tab.attribute(css("#jack-3"), "aria-description")
    == "Height 2, carrying 7 tonnes on a crib that bears 11. If A2's crib is taken back to the cart, laying it no longer counts and A2 bears 8 tonnes."
  always(() => tab.count(css(".overloaded")) == 0, () => click_each(tab, "Pump, Pump A2, Pump A2"))
  expect heights(tab) == "4 4 4 4 4 4" and text_of(tab, "#jack-3 .load") == "11/11"
  expect stars_shown(tab) == "3 of 3 stars"
  tab.click("Play again")
  expect text_of(tab, "#jack-3 .load") == "7/8" and tab.count(css(".crib")) == 0
  expect text_of(tab, "#cart") == cart_with_one_crib
}

test "a wasted crib leaves none for the footing that needs it, and the hint is to take moves back" {
  tab = open_muted("/?house=soft-corner")
  click_each(tab, "Crib, Crib C1")
  expect text_of(tab, "#jack-2 .load") == "8/18"
  tab.click(css("#footing-3"))
  expect tab.texts(role(:alert)) == ["There's no crib on the cart."]
  click_each(tab, "Pump, Pump A2")
  expect text_of(tab, "#report") == "A2 goes up a notch and A2 sinks 1 notch under 9 tonnes."
  expect heights(tab) == "4 4 4 2 4 2" and tally(tab).starts_with("2 5 ")
  click_each(tab, "Hint, Take back 2 moves")
  expect text_of(tab, "#jack-2 .load") == "8/15" and tally(tab).starts_with("0 5 ")
}

test "a reason is shown once, and is an alert only from the click until another tool is picked" {
  tab = open_muted("/?house=belt-and-braces")
  reason = "There's no chock on the cart."
  click_each(tab, "Chock the piano")
  tab.hover("Chock the bookcase")
  expect tab.count(css("p", text: reason)) == 1 and tab.count(role(:alert)) == 0
  expect text_of(tab, "#forecast") == reason
  expect description(tab, "Chock the bookcase") == "The bookcase, 2 tonnes on B2. {reason}"

  tab.click(css(".bookcase"))
  expect tab.count(css("p", text: reason)) == 1 and tab.texts(role(:alert)) == [reason]
  expect text_of(tab, "#refusal") == reason
  expect move_count(tab) == "1" and text_of(tab, "#report") == "The piano is chocked on B2."

  tab.press("l")
  expect tab.count(css("p", text: reason)) == 1 and tab.count(role(:alert)) == 0
  expect text_of(tab, "#forecast") == reason
}

test "a move that's refused leaves Redo alone" {
  tab = open_muted("/?house=high-corner")
  click_each(tab, "Let down, Let A1 down, Undo, Crib")
  tab.click(css("#footing-0"))
  tab.click("Redo")
  expect heights(tab) == "3 4 2 3 3 2" and tab.count(role(:alert)) == 0
}

test "the tool in hand isn't carried to Tilt Cottage, which has no cart and only pumps" {
  tab = open_muted("/?house=high-corner")
  click_each(tab, "Let down, Houses")
  tab.click("Tilt Cottage, 0 stars")
  expect tab.count(css(".kit, #prompt, .tool, button.piece")) == 0
  expect text_of(tab, ".tally dt").starts_with("Pumps Par")
  for key in ["l", "c"] { tab.press(key) }
  pump(tab, tilt_cottage_solution)
  expect stars_shown(tab) == "3 of 3 stars"
}

test "a hint hands over its tool, and marks a jack only while a click would follow it" {
  tab = open_muted("/?house=soft-corner")
  click_each(tab, "Pump C2, Pump C2, Hint")
  expect tab.is_visible("“I'd crib A2 next.”") and text_of(tab, "[aria-pressed=true]") == "Crib"
  expect tab.attribute(css(".jack.advised"), "aria-label") == "Crib A2"
  expect text_of(tab, "#prompt") == "Choose a jack to crib it, or furniture to chock or free it"
  tab.click("Let down")
  expect tab.count(css(".advised")) == 0

  tab.visit("/?house=runaway-piano")
  click_each(tab, "Pump B2, Hint")
  expect tab.is_visible("“I'd chock the piano next.”") and tab.count(css(".piece.advised")) == 1
}

test "the help explains the new moves, and lists their keys where they work" {
  tab = open_muted("/?house=soft-corner")
  tab.click("How to play")
  for words in [
    "Let a jack down",
    "Chock a piece",
    "pull the chock",
    "Crib a footing",
    "Take a wasted crib back",
  ] {
    expect tab.has_text(css("dialog"), words)
  }

  expect tab.has_text(css("dl.shortcuts"), "Let down")
  tab.visit("/?house=bog-end")
  tab.click("How to play")
  expect not tab.has_text(css("dl.shortcuts"), "Let down")
}

test "every move can be made, and is forecast, by the keyboard alone" {
  tab = open_muted("/?house=belt-and-braces")
  tab.focus("Pump")
  for key in ["tab", "tab", "tab"] { tab.press(key) }
  expect text_of(tab, "#forecast") == "If the piano is chocked, nothing else moves or cracks."
  tab.press("enter")
  expect tab.is_focused("Pull the piano's chock")
  for key in ["space", "tab", "tab", "right", "down", "c"] { tab.press(key) }
  wait(2s)
  expect text_of(tab, "#forecast") == "If B2 is cribbed, nothing else moves or cracks."
  for key in ["enter", "p", "enter", "right", "l", "enter"] { tab.press(key) }
  expect heights(tab) == "4 2 4 4 3 4" and tally(tab).starts_with("5 7 ")
  expect text_of(tab, "#cart") == "On the cart: 1 chock, 0 cribs"
}

test "every move can be made by touch on a phone, and leaves no forecast behind" {
  set_time_limit(2m)
  tab = open_touch_screen("/?house=quarrymasters")
  tab.resize(360, 640)
  tab.set_frame_rate(2)
  expect not tab.overflows_horizontally(css("html"))
  expect tab.bounding_boxes(css(".jack")).all(box => box.width >= 44.0)

  taps =
    "Let down, Let A1 down, Crib, Crib B3, Pump, Pump B3, Chock the safe, Pull the safe's chock"
  for label in taps.split_text(", ") {
    tab.tap(label)
    wait(2s)
    expect tab.count(css("#forecast, #refusal, .aimed, .change")) == 0
  }

  expect heights(tab) == "4 4 4 5 4 2 3 3 3" and tally(tab).starts_with("5 10 ")

  // The reason for a refusal is in sight, though its place is below the fold.
  tab.tap("Crib")
  tab.tap("Crib A1")
  expect tab.texts(role(:alert)) == ["There's no crib on the cart."]
  box = tab.bounding_box(role(:alert))
  expect box.y + box.height <= 640.0
}

test "leaving for a smaller house with a piece aimed at leaves nothing of the old one" {
  tab = open_muted("/?house=high-corner")
  click_each(tab, "Houses")
  tab.click("The Quarrymaster's, 0 stars")
  tab.click("Chock the safe")
  tab.back()
  expect heights(tab) == "4 4 2 3 3 2" and tab.count(css(".chocked, .chock")) == 0
}

test "with the sound on, each new move plays out" {
  set_time_limit(2m)
  tab = open_tab("/?house=belt-and-braces")
  tab.set_frame_rate(2)
  click_each(tab, "Chock the piano, Pull the piano's chock, Crib, Crib B2, Let down, Let C2 down")
  expect tally(tab).starts_with("4 7 ") and tab.browser_messages() == []
}

test "the tap after a refusal isn't lost as the reason goes away" {
  set_time_limit(2m)
  tab = open_touch_screen("/?house=soft-corner")
  tab.resize(390, 1000)
  tab.set_frame_rate(2)
  for label in ["Crib", "Crib C1", "Hint"] { tab.tap(label) }
  place = tab.bounding_box("Take back 1 move").y
  tab.tap("Crib A2")
  expect tab.count(role(:alert)) == 1 and tab.bounding_box("Take back 1 move").y == place
  tab.tap("Take back 1 move")
  expect tally(tab).starts_with("0 5 ")
}
