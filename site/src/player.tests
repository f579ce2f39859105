// What page tests do and read, over and over.
import test_tabs { BrowserTab, css, open_blank_tab, open_tab, wait }
import ./move { Move }

// The simulated browser has no sound, so a test that makes any has to move to Chromium, which is
// far slower. Most tests start here for that reason.
pub fn open_muted(address: Str) -> BrowserTab {
  tab = open_tab(address)
  if tab.is_visible("Turn sound off") { tab.click("Turn sound off") }
  tab
}

pub fn open_touch_screen(address: Str) -> BrowserTab {
  tab = open_blank_tab()
  tab.add_touch_screen()
  tab.visit(address)
  tab.tap("Turn sound off")
  tab
}

// Pumps jacks on the plan, as in "A1 B2", and waits for the house to come to rest.
pub fn pump(tab: BrowserTab, names: Str) {
  for name in names.words() { tab.click("Pump {name}") }
  wait(4s)
}

// Makes a move on the plan, without waiting.
pub fn make(tab: BrowserTab, move: Move) {
  tab.click(css("#jack-{move.pumped_jack() else panic("the page has only pumps")}"))
}

pub fn heights(tab: BrowserTab) -> Text { tab.texts(css(".jack .height")).join(" ") }

// The figures above the plan, from left to right.
pub fn tally(tab: BrowserTab) -> Text { tab.texts(css(".tally dd")).join(" ") }
