// What a screen reader is given for the jack or piece that has the focus.
import random
import test_tabs { BrowserTab, css, role, wait }
import ./player { click_each, description, open_muted, text_of }

with test_tabs

// This is read when it changes while the focus stays.
fn announced(tab: BrowserTab) -> Text { text_of(tab, ".blueprint [aria-live]") }

test "a jack's forecast follows its numbers" {
  tab = open_muted("/?house=bog-end")
  tab.focus("Pump B2")
  expect description(tab, "Pump B2")
    == "Height 2, carrying 7 tonnes on soil that bears 9. If B2 goes up, B2 sinks 1 notch under 10 tonnes."
}

test "so does what taking a crib back will do, or why it can't be done" {
  tab = open_muted("/?house=soft-corner")
  click_each(tab, "Crib, Crib C1, Pump, Pump C2, Pump C2, Crib")
  tab.focus("Take back C1's crib")
  expect description(tab, "Take back C1's crib")
    == "Height 4, carrying 6 tonnes on a crib that bears 18. If C1's crib is taken back to the cart, laying it no longer counts and C1 bears 15 tonnes."

  click_each(tab, "Restart, Crib A2, Pump, Pump A2, Let down, Let B1 down, Let B1 down, Crib")
  tab.focus("Take back A2's crib")
  expect description(tab, "Take back A2's crib")
    == "Height 3, carrying 4 tonnes on a crib that bears 11. A2 would have sunk without its crib, so the crib stays in."
}

test "a player who keeps pumping one jack is warned of the crack, after the report" {
  tab = open_muted("/?house=tilt-cottage")
  tab.press_in("Pump A1", "enter")
  expect tab.texts(role(:status)) == ["A1 goes up a notch."] and announced(tab) == ""
  wait(2s)
  expect tab.texts(role(:status)) == ["A1 goes up a notch."]
  expect announced(tab) == "If A1 goes up, wall A1–B1 cracks."
}

// What the page shows a sighted player who has just come to this button.
fn shown_for(tab: BrowserTab, target: Str) -> Text {
  tab.focus("Houses")
  tab.focus(target)
  text_of(tab, "#forecast, #refusal")
}

test "whatever has changed since the focus came, it's given just what the page would show for it" {
  set_time_limit(3m)
  id = each("bath-house", "belt-and-braces", "sawyers-row")
  var rng = random.new(each(0..2))
  (tab, other) = (open_muted("/?house={id}"), open_muted("/?house={id}"))
  for each_tab in [tab, other] { each_tab.set_frame_rate(2) }
  targets = List.filled_by(tab.count(css(".jack")), jack => css("#jack-{jack}"))
    + List.filled_by(tab.count(css("button.piece")), piece => css("#piece-{piece}"))
  keys = "enter enter enter enter p l c c z y h".words().list()
  var target = copy targets[0]
  tab.focus(target)
  for _ in 0..30 {
    match rng.below(8) {
      0 | 1 => {
        target = targets[rng.below(targets.size)]
        tab.focus(target)
      }
      2 => tab.hover(targets[rng.below(targets.size)])
      3 => other.click(targets[rng.below(targets.size)])
      else => tab.press(keys[rng.below(keys.size)])
    }

    wait(4s)
    (given, said) = (description(tab, target), announced(tab))
    shown = shown_for(tab, target)
    (numbers, rest) = given.cut_text(". ")
    expect numbers.contains(" tonnes on ") and rest == shown and said == shown
  }
}
