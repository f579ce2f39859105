// What page tests do and read, over and over.
import test_tabs { BrowserTab, css, open_blank_tab, open_tab, wait }
import ./move { Move }
import ./tool { tool_for }

// Pumps that level the first two houses in par.
pub const tilt_cottage_solution = "C1 C2 B1 B2 C1 C2"
pub const plasterers_pride_solution = "A2 A2 A1 A2 A1 B1 B2 C2"

// Longer ways to level Tilt Cottage: over par, and with three walls cracked.
pub const tilt_cottage_for_two_stars = "A1 A2 C1 C2 B1 B2 C1 C2 B1 B2 C1 C2"
pub const tilt_cottage_for_one_star = "B1 B1 B2 B2 A1 A2 C1 C1 C1 C2 C2 C2"

pub const empty_cart = "On the cart: 0 chocks, 0 cribs"
pub const cart_with_one_crib = "On the cart: 0 chocks, 1 crib"

// The simulated browser has no sound, so a test that makes any has to move to Chromium, which is
// far slower. Most tests start here for that reason.
pub fn open_muted(address: Str) -> BrowserTab {
  tab = open_tab(address)
  if tab.is_visible("Turn sound off") { tab.click("Turn sound off") }
  tab
}

pub fn open_touch_screen(address: Str) -> BrowserTab {
  tab = open_blank_tab()
  tab.add_touch_screen()
  tab.visit(address)
  tab.tap("Turn sound off")
  tab
}

// Pumps jacks on the plan, as in "A1 B2", and waits for the house to come to rest.
pub fn pump(tab: BrowserTab, names: Str) {
  for name in names.words() { tab.click("Pump {name}") }
  wait(4s)
}

// Makes a move on the plan, without waiting.
pub fn make(tab: BrowserTab, move: Move) {
  if tab.count(css(".kit")) > 0 and tool_for(move) is some(needed) { tab.click(needed.label) }
  match move {
    :pump(jack) | :let_down(jack) | :crib(jack) => tab.click(css("#jack-{jack}"))
    :chock(piece) | :unchock(piece) => tab.click(css("#piece-{piece}"))
  }
}

pub fn heights(tab: BrowserTab) -> Text { tab.texts(css(".jack .height")).join(" ") }

// The figures above the plan, from left to right.
pub fn tally(tab: BrowserTab) -> Text { tab.texts(css(".tally dd")).join(" ") }

pub fn move_count(tab: BrowserTab) -> Text { tab.texts(css(".tally dd"))[0] }

pub fn title(tab: BrowserTab) -> Text { text_of(tab, ".job h2") }

// Clicks each of these, as in "Let down, Let A1 down", and waits for the house to come to rest.
pub fn click_each(tab: BrowserTab, labels: Str) {
  for label in labels.split_text(", ") { tab.click(label) }
  wait(4s)
}

pub fn text_of(tab: BrowserTab, selector: Str) -> Text { tab.texts(css(selector)).join(" ") }

// What a screen reader reads as the focus arrives at a jack or a piece.
pub fn description(tab: BrowserTab, target: Str) -> Text {
  tab.attribute(target, "aria-description") else panic("no description")
}

// The loads on the plan, without the strengths.
pub fn loads(tab: BrowserTab) -> Text {
  tab.texts(css(".jack .load")).map(marked => Text(marked.cut('/').0)).join(" ")
}

pub fn stars_shown(tab: BrowserTab) -> Text? { tab.attribute(css(".verdict .stars"), "aria-label") }

// What Houses says of Crooked Lane, as in "3 of 36 stars".
pub fn stars_on_lane(tab: BrowserTab) -> Text {
  tab.click("Houses")
  earned = text_of(tab, "#earned")
  tab.click("Close")
  earned
}

pub fn count_after_reload(tab: BrowserTab) -> Text {
  tab.reload()
  move_count(tab)
}
