// Two tabs of today's page, in one browser.
import test_tabs { css, wait }
import ./player {
  cart_with_one_crib, click_each, count_after_reload, empty_cart, heights, move_count, open_muted,
  pump, tally, text_of, tilt_cottage_solution,
}

with test_tabs

test "a tab that was left open doesn't save over the work that another has done on its house" {
  left_open = open_muted("/?house=bog-end")
  pump(left_open, "C1")
  other = open_muted("/?house=bog-end")
  pump(other, "C2 B1 C1")
  pump(left_open, "A2")
  expect count_after_reload(other) == "5"
  other.click("Undo")
  wait(1s)
  left_open.click("Undo")
  expect count_after_reload(other) == "3" and heights(left_open) == "4 4 3 3 2 3"
}

test "two tabs take turns with every kind of move, and each keeps the tool in its hand" {
  (one, other) = (open_muted("/?house=belt-and-braces"), open_muted("/?house=belt-and-braces"))
  click_each(one, "Chock the piano, Crib")
  click_each(other, "Let down, Let A1 down")
  click_each(one, "Crib B2")
  expect text_of(other, "#cart") == empty_cart
  click_each(other, "Pull the piano's chock, Let C2 down")
  expect heights(one) == "3 2 4 4 2 4" and move_count(one) == "5"
  click_each(one, "Undo, Undo, Undo")
  expect text_of(other, "#cart") == cart_with_one_crib and move_count(other) == "2"
}

test "a tab that has followed another's moves starts the house afresh once that one levels it" {
  (idle, other) = (open_muted("/"), open_muted("/"))
  pump(other, tilt_cottage_solution)
  expect idle.address() == "/?house=tilt-cottage" and tally(idle) == "0 6 0 1/3"
  expect other.address() == "/?house=tilt-cottage" and other.is_visible("Dead level!")
}

test "work on another house, in another tab, leaves this tab's result and its Redo alone" {
  (one, other) = (open_muted("/?house=tilt-cottage"), open_muted("/?house=bog-end"))
  pump(other, "C1 C2")
  other.click("Undo")
  pump(one, tilt_cottage_solution)
  other.click("Redo")
  wait(1s)
  expect one.is_visible("Dead level!") and move_count(other) == "2"
}

test "two tabs keep each other's stars" {
  (one, other) = (open_muted("/?house=tilt-cottage"), open_muted("/?house=bog-end"))
  pump(other, "C1")
  pump(one, tilt_cottage_solution)
  pump(other, "C2 B1 C1 A2 C2 B2 B2")
  one.click("Houses")
  expect one.texts(css("#earned")) == ["6 of 36 stars"]
}
