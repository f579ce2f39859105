import test_tabs { BrowserTab, css, wait }
import ./player { click_each, heights, open_muted, pump }

with test_tabs

// The six numbers of an element's matrix. The last two are where its origin is drawn.
fn transform_of(tab: BrowserTab, selector: Str) -> List<F64> {
  transform = tab.attribute(css(selector), "transform") else panic("no transform")
  numbers = transform.replace("matrix(", "").replace(")", "").words().list()
  numbers.map(number => number.to_float() else panic("not a number"))
}

// How many notches a wall that runs from side to side is drawn as dropping, from left to right.
fn drawn_drop(tab: BrowserTab, wall: Int) -> F64 {
  (transform_of(tab, "#wall-{wall}")[1] * 210.0 / 17.0).round()
}

test "each wall slopes by the difference between its jacks, and shows its crack" {
  tab = open_muted("/")
  pump(tab, "A1 A1 C2")
  expect heights(tab) == "6 3 2 4 3 3"
  expect [0, 1, 5, 6].map(wall => drawn_drop(tab, wall)) == [3.0, 1.0, 1.0, 0.0]
  expect tab.count(css(".crack")) == 1 and tab.count(css("#wall-0 .crack")) == 1
}

test "a jack in the cutaway can be pumped, and is marked with its load" {
  tab = open_muted("/")
  tab.click(css("#footing-2"))
  wait(1s)
  expect heights(tab) == "4 3 3 4 3 2"
  expect tab.texts(css(".footing .name")) == ["A1", "B1", "C1", "A2", "B2", "C2"]
  expect tab.texts(css(".footing .load")) == ["7/15", "8/18", "7/15", "7/15", "9/18", "6/15"]

  // A ram stands 17 units a notch above its jack's body, whose top is at -36.
  expect tab.attribute(css("#footing-2 .ram"), "d") == "M0 -87 V-10"
}

test "a door is stuck until its two jacks are at the same height" {
  tab = open_muted("/")
  expect tab.count(css(".door")) == 3 and tab.count(css(".door.stuck")) == 2
  expect tab.count(css("#wall-1 .door.stuck")) == 1 and tab.count(css("#wall-3 .door.stuck")) == 0
  pump(tab, "C1 B2")
  expect tab.count(css("#wall-1 .door.stuck")) == 0 and tab.count(css("#wall-3 .door.stuck")) == 1

  // A shut door's leaf lies along its wall, and an open one has swung out past its hinge.
  expect transform_of(tab, "#wall-0 .door > g:nth-of-type(2)")[0] == 1.0
  expect transform_of(tab, "#wall-1 .door > g:nth-of-type(2)")[0] < 0.0
}

test "furniture is drawn in the corner that it has rolled to" {
  tab = open_muted("/")

  // That's 0.24 of a bay in from C1, and then from C2: 1.76 bays across, and 0.76 or 0.24 back.
  expect transform_of(tab, ".bookcase")[4] == 424.3
  pump(tab, "C1")
  expect transform_of(tab, ".bookcase")[4] == 386.9
}

test "the house glides to its new shape, unless the device asks for less motion" {
  set_time_limit(2m)
  tab = open_muted("/")
  tab.click("Pump B1")
  wait(50ms)
  expect drawn_drop(tab, 0) == 1.0
  wait(1s)
  expect drawn_drop(tab, 0) == 0.0

  tab.set_reduced_motion(true)
  tab.click("Undo")
  wait(50ms)
  expect drawn_drop(tab, 0) == 1.0
}

test "an overloaded jack is marked, and is then drawn sunk in its mud until that's undone" {
  tab = open_muted("/?house=piano-teachers")
  tab.click("Pump B1")
  expect tab.texts(css(".overloaded .load")) == ["13/11", "13/11"]
  wait(3s)
  expect heights(tab) == "4 2 2 4 3 1" and tab.count(css(".overloaded")) == 0
  expect tab.attribute(css("#footing-1 .pump"), "transform") == "translate(0 10)"
  expect tab.count(css(".mud")) == 1
  tab.click("Undo")
  wait(3s)
  expect tab.count(css(".mud")) == 0
}

test "the flags come out only when the house is level" {
  tab = open_muted("/")
  pump(tab, "C1 C2 B1 B2 C1")
  expect tab.count(css(".housewarming, .smoke")) == 0
  pump(tab, "C2")
  expect tab.count(css(".housewarming")) == 1
}

test "a jack that's let down is drawn shorter, on a footing that hasn't moved" {
  tab = open_muted("/?house=high-corner")
  tab.click("Let down")
  tab.click(css("#footing-0"))
  always(
    () => tab.attribute(css("#footing-0 .pump"), "transform") == "translate(0 0)",
    () => wait(2s),
  )
  expect tab.attribute(css("#footing-0 .ram"), "d") == "M0 -87 V-10"
}

test "furniture in the cutaway can be chocked and freed, and its chock is drawn and named" {
  tab = open_muted("/?house=runaway-piano")
  tab.click(css(".piano"))
  expect tab.count(css(".piano .chock")) == 1
  expect tab.attribute(css(".cutaway"), "aria-label")
    == "A cutaway of the house, which is crooked, with the piano chocked"
  tab.click(css(".piano"))
  expect tab.count(css(".chock")) == 0
}

test "furniture does nothing where there's no cart" {
  tab = open_muted("/")
  tab.click(css(".bookcase"))
  expect tab.count(css("#forecast, #refusal, .aimed")) == 0
}

test "a crib is drawn under its footing, and named" {
  tab = open_muted("/?house=soft-corner")
  click_each(tab, "Crib, Crib A2")
  expect tab.count(css(".footing .crib")) == 1 and tab.count(css("#footing-3 .crib")) == 1
  expect tab.attribute(css(".cutaway"), "aria-label")
    == "A cutaway of the house, which is crooked, with a crib under A2"
}
