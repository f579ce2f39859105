// What's in view on a phone of 390 by 800.
import test_tabs { BrowserTab, css, role, wait }
import ./helpers { job_at }
import ./player { make, open_touch_screen, tally, text_of }
import ./street

with test_tabs

fn open_phone(id: Str) -> BrowserTab {
  tab = open_touch_screen("/?house={id}")
  tab.resize(390, 800)
  tab.set_frame_rate(2)
  tab
}

// Taps each of these, as in "Let down, Let A1 down", and waits for the house to come to rest.
fn tap_each(tab: BrowserTab, labels: Str) {
  for label in labels.split_text(", ") { tab.tap(label) }
  wait(5s)
}

// The page hasn't scrolled, and the plan, the buttons and the report all fit, one above another.
fn expect_all_in_view(tab: BrowserTab) {
  var bottom = 0.0
  for part in [".masthead", ".blueprint", ".controls", "#report"] {
    box = tab.bounding_box(css(part))
    expect box.y >= bottom
    bottom = box.y + box.height
  }

  expect bottom <= 800.0 and not tab.overflows_horizontally(css("html"))
}

test "a player who cracks a wall in The Quarrymaster's can read why, under all nine jacks" {
  set_time_limit(2m)
  tab = open_phone("quarrymasters")
  plan_top = tab.bounding_box(css(".blueprint")).y
  tap_each(tab, "Pump C2")
  expect text_of(tab, "#report")
    == "C2 goes up a notch, the bathtub rolls to B3, B3 sinks 1 notch under 13 tonnes and wall B2–B3 cracks."
  expect tab.count(css(".jack")) == 9 and tab.bounding_box(css(".blueprint")).y == plan_top
  expect_all_in_view(tab)
}

// One of each shape of plot and of yard, and a day.
const made_up: List<Text> = ["plot-1", "plot-2", "plot-310", "yard-1", "yard-609", "2027-01-08"]

test "every house has room under its plan for a report of five lines" {
  set_time_limit(3m)
  tab = open_phone("tilt-cottage")
  for id in street.jobs.map(job => job.id) + made_up {
    tab.visit("/?house={id}")
    expect_all_in_view(tab)

    // Before the first move, there's a line that says what to do.
    line = tab.bounding_box(css("#report"))
    expect line.y + 5.0 * line.height <= 800.0
  }
}

// Random games in the streets, and in thousands of plots and yards, gave few reports this long.
const long_reports: List<(Text, Text)> = [
  (
    "quarrymasters",
    "Let down, Let A1 down, Let A1 down, Let B2 down, Pump, Pump B1, Let down, Let B2 down",
  ),
  ("crooked-manor", "Pump A1, Pump D2, Pump B2"),
  ("yard-609", "Chock the piano, Pump C1, Pull the piano's chock"),
  ("plot-68", "Pump B3, Pump C2, Pump A2, Pump A1, Pump C2, Pump B3"),
  ("plot-310", "Pump D1, Pump D2, Pump C2, Pump D1, Pump C1, Pump A1, Pump A1, Pump C1"),
]

test "the longest reports are in view" {
  set_time_limit(3m)
  (id, taps) = long_reports[each(0..long_reports.size)]
  tab = open_phone(id)
  tap_each(tab, taps)
  expect text_of(tab, "#report").size > 220
  expect_all_in_view(tab)
}

test "the result of the last move is in view too, with the whole plan" {
  set_time_limit(2m)
  tab = open_phone("quarrymasters")
  for move in job_at("quarrymasters").solution { make(tab, move) }
  wait(5s)
  verdict = tab.bounding_box(css(".verdict p"))
  expect tab.bounding_box(css(".blueprint")).y >= 0.0 and verdict.y + verdict.height <= 800.0
}

test "a tap takes a crib back, on the plan or under the house, and leaves no forecast behind" {
  set_time_limit(2m)
  tab = open_phone("quarrymasters")
  for target in ["#jack-6", "#footing-6"] {
    tap_each(tab, "Crib, Crib A3")
    expect_all_in_view(tab)
    tab.tap(css(target))
    expect tab.texts(role(:status)) == [
      "A3's crib is taken back to the cart, so laying it no longer counts and A3 bears 6 tonnes.",
    ]
    expect tally(tab).starts_with("0 10 ")
      and tab.count(css("#forecast, #refusal, .aimed, .crib")) == 0
    expect_all_in_view(tab)
  }
}
