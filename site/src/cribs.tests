// Taking a crib back, on the page.
import test_tabs { BrowserTab, css, role, wait }
import ./player {
  cart_with_one_crib, click_each, empty_cart, heights, move_count, open_muted, pump, stars_shown,
  tally, text_of,
}

with test_tabs

const c1_taken_back =
  "C1's crib is taken back to the cart, so laying it no longer counts and C1 bears 15 tonnes."

// Soft Corner, with the crib wasted on C1, two pumps made since, and Crib in hand.
fn with_c1_cribbed() -> BrowserTab {
  tab = open_muted("/?house=soft-corner")
  click_each(tab, "Crib, Crib C1, Pump, Pump C2, Pump C2, Crib")
  tab
}

test "a crib that's taken back can be used again, and costs no star" {
  tab = with_c1_cribbed()
  tab.click("Take back C1's crib")
  expect text_of(tab, "#footing-2 .load, #jack-2 .load") == "6/15 6/15"
  expect text_of(tab, "#cart") == cart_with_one_crib and move_count(tab) == "2"
  expect heights(tab) == "4 4 4 2 4 4"
  click_each(tab, "Crib A2, Pump, Pump A2, Pump A2")
  expect move_count(tab) == "5" and stars_shown(tab) == "3 of 3 stars"
}

test "the page says beforehand what taking a crib back will do, and afterwards what it did" {
  tab = with_c1_cribbed()
  expect text_of(tab, "#prompt") == "Choose a jack to crib it, or a crib to take it back"
  expect tab.attribute("Take back C1's crib", "aria-disabled") == "false"
  tab.hover(css("#footing-2"))
  expect text_of(tab, "#forecast, .change")
    == "If C1's crib is taken back to the cart, laying it no longer counts and C1 bears 15 tonnes."
  tab.click(css("#footing-2"))
  expect tab.texts(role(:status)) == [c1_taken_back] and tab.count(role(:alert)) == 0
  expect text_of(tab, "#forecast") == "If C1 is cribbed, nothing else moves or cracks."
  click_each(tab, "Crib A2")
  expect tab.texts(role(:status)) == ["A2 is cribbed to bear 11 tonnes."]
}

test "taking a crib back is one step for Undo and Redo, and is saved for every tab" {
  tab = with_c1_cribbed()
  other = open_muted("/?house=soft-corner")
  click_each(tab, "Take back C1's crib, Undo")
  for each_tab in [tab, other] {
    expect text_of(each_tab, "#jack-2 .load") == "6/18" and move_count(each_tab) == "3"
    expect text_of(each_tab, "#cart") == empty_cart
  }

  expect text_of(tab, "#report").starts_with("C2 goes up a notch")
  click_each(tab, "Redo")
  expect text_of(tab, "#report") == c1_taken_back
  for _ in 0..2 {
    for each_tab in [tab, other] {
      expect text_of(each_tab, "#jack-2 .load") == "6/15" and move_count(each_tab) == "2"
    }

    tab.reload()
  }

  click_each(tab, "Undo, Undo")
  expect heights(tab) == "4 4 4 2 4 2" and move_count(tab) == "0" and tab.is_disabled("Undo")
  expect text_of(tab, "#cart") == cart_with_one_crib
}

test "Undo puts two cribs back one at a time, each with the report that it had" {
  tab = open_muted("/?house=sawyers-row")
  click_each(tab, "Crib, Crib A1, Crib D1, Take back A1's crib, Take back D1's crib")
  expect move_count(tab) == "0" and text_of(tab, "#cart") == "On the cart: 0 chocks, 2 cribs"
  tab.click("Undo")
  expect move_count(tab) == "1"
  expect text_of(tab, "#report")
    == "A1's crib is taken back to the cart, so laying it no longer counts and A1 bears 15 tonnes."
  tab.click("Undo")
  expect move_count(tab) == "2" and text_of(tab, "#cart") == empty_cart
  expect text_of(tab, "#report") == "D1 is cribbed to bear 18 tonnes."
}

test "taking a crib back drops the hint, and its report outlasts a Restart that's undone" {
  tab = with_c1_cribbed()
  tab.click("Hint")
  expect tab.is_visible("Take back 3 moves")
  tab.click("Take back C1's crib")
  expect tab.count(css(".hint")) == 0 and move_count(tab) == "2"
  click_each(tab, "Pump, Hint")
  expect tab.is_visible("“I'd crib A2 next.”") and text_of(tab, "[aria-pressed=true]") == "Crib"

  tab.click("Restart")
  expect text_of(tab, "#report") == "Choose a jack to crib it, on the plan or under the house."
  tab.click("Undo")
  expect move_count(tab) == "2" and text_of(tab, "#report") == c1_taken_back
  tab.reload()
  expect move_count(tab) == "2" and text_of(tab, "#cart") == cart_with_one_crib
  expect text_of(tab, "#report") == "C2 goes up a notch."
}

test "a crib that's taken back under the house is no longer drawn anywhere" {
  tab = open_muted("/?house=soft-corner")
  click_each(tab, "Crib, Crib A2, Pump, Pump C2, Crib")
  expect tab.count(css(".crib")) == 2
  tab.click(css("#footing-3"))
  expect text_of(tab, "#jack-3 .load") == "7/8" and move_count(tab) == "1"
  expect heights(tab) == "4 4 4 2 4 3" and tab.count(css(".crib")) == 0
  expect tab.attribute(css(".cutaway"), "aria-label") == "A cutaway of the house, which is crooked"
}

test "one of two cribs is taken back to an empty cart, by the keyboard alone" {
  tab = open_muted("/?house=sawyers-row")
  tab.focus("Pump A1")
  for key in "c enter right down enter right right p enter c up left left left".words() {
    tab.press(key)
  }

  wait(4s)
  expect text_of(tab, "#cart") == empty_cart and tab.is_focused("Take back A1's crib")
  expect text_of(tab, "#forecast").starts_with("If A1's crib is taken back")
  tab.press("enter")
  expect text_of(tab, "#jack-0 .load, #jack-5 .load") == "7/15 9/12"
  expect text_of(tab, "#cart") == cart_with_one_crib
    and move_count(tab) == "2"
    and tab.is_focused("Crib A1")
}

test "a sinking, a crack and a chock all stand when a crib is taken back" {
  tab = open_muted("/?house=belt-and-braces")
  click_each(tab, "Crib, Crib A1, Chock the piano, Let down, Let C2 down")
  click_each(tab, "Crib, Take back A1's crib")
  expect text_of(tab, "#jack-0 .load") == "8/15" and heights(tab) == "4 2 4 4 1 4"
  expect tab.attribute(css(".wall.cracked"), "aria-label") == "Wall A2 to B2, cracked"
  expect tab.attribute(css(".piece.chocked"), "aria-description")
    == "The piano, 4 tonnes on B2, chocked. If the piano's chock is pulled, nothing else moves or cracks."
  expect move_count(tab) == "2" and tab.count(css("#footing-4 .mud")) == 1
}

test "a level house keeps its crib" {
  tab = with_c1_cribbed()
  click_each(tab, "Let down, Let B1 down, Let B1 down, Pump")
  pump(tab, "A2 B1 A2 B1")
  expect heights(tab) == "4 4 4 4 4 4" and stars_shown(tab) == "2 of 3 stars"
  tab.click("Crib")
  tab.click(css("#footing-2"))
  expect tab.texts(role(:alert)) == ["The house is level, so its cribs stay in."]
  expect text_of(tab, "#jack-2 .load") == "6/18" and move_count(tab) == "9"
  expect stars_shown(tab) == "2 of 3 stars"
}

test "a crib that holds its footing up stays in, and the refusal leaves Redo and the hint alone" {
  tab = open_muted("/?house=soft-corner")
  click_each(tab, "Crib, Crib A2, Pump, Pump A2, Pump C2, Undo, Hint, Crib")
  reason = "A2 would have sunk without its crib, so the crib stays in."
  tab.focus("Take back A2's crib")
  expect text_of(tab, "#forecast") == reason
  expect tab.attribute("Take back A2's crib", "aria-disabled") == "true"
  tab.press("enter")
  expect tab.texts(role(:alert)) == [reason] and tab.count(css(".hint")) == 1
  expect text_of(tab, "#jack-3 .load") == "9/11" and move_count(tab) == "2"
  tab.click("Redo")
  expect heights(tab) == "4 4 4 3 4 3"
}

test "a crib can be taken back while a move plays out, and Restart then adds no empty step" {
  tab = open_muted("/?house=soft-corner")
  for label in ["Crib", "Crib C1", "Take back C1's crib"] { tab.click(label) }
  always(() => tab.count(css(".crib")) == 0, () => wait(2s))
  expect tally(tab).starts_with("0 5 ") and text_of(tab, "#report") == c1_taken_back
  for key in ["r", "z"] { tab.press(key) }
  expect text_of(tab, "#jack-2 .load") == "8/18"
}

test "the other tools still work on a footing that has a crib" {
  tab = with_c1_cribbed()
  click_each(tab, "Pump, Pump C1, Let down, Let C1 down")
  expect text_of(tab, "#jack-2 .load") == "6/18" and move_count(tab) == "5"
}
