// What page tests do and read, over and over.
import test_tabs { BrowserTab, css, wait }

// Pumps jacks on the plan, as in "A1 B2", and waits for the house to come to rest.
pub fn pump(tab: BrowserTab, names: Str) {
  for name in names.words() { tab.click("Pump {name}") }
  wait(4s)
}

pub fn heights(tab: BrowserTab) -> Text { tab.texts(css(".jack .height")).join(" ") }

// The figures above the plan, from left to right.
pub fn tally(tab: BrowserTab) -> Text { tab.texts(css(".tally dd")).join(" ") }
