import test_tabs { BrowserTab, css }
import ./player { open_muted, pump }

with test_tabs

// One of the variables that place or fill an element.
fn style_of(tab: BrowserTab, selector: Str, name: Str) -> Text {
  style = tab.attribute(css(selector), "style") else panic("no style")
  for declaration in style.split(';') {
    if declaration.trim().strip_prefix("{name}:") is some(value) { return value.trim() }
  }

  panic("no {name} in {style}")
}

fn place_of(tab: BrowserTab, selector: Str) -> Text {
  "{style_of(tab, selector, "--x")} {style_of(tab, selector, "--y")}"
}

test "walls, jacks and furniture are where the survey puts them" {
  tab = open_muted("/?house=piano-teachers")
  expect tab.texts(css(".wall .limit")) == ["±2", "±2", "±3", "±2", "±3", "±2", "±2"]
  expect place_of(tab, `.wall.deep[aria-label="Wall C1 to C2, limit 3"]`) == "2 0"
  expect place_of(tab, "#jack-3") == "0 1"
  expect place_of(tab, ".piece") == "0.63 0.37"
  pump(tab, "C1 C1 B1 B1")
  expect place_of(tab, ".piece") == "0.63 0.63"
}

test "soft ground is colored by its kind, and each ring shows how near its jack is to sinking" {
  tab = open_muted("/?house=crooked-manor")
  expect tab.texts(css(".jack.peat .name")) == ["B2"]
    and tab.texts(css(".jack.clay .name")) == ["C2"]
  expect tab.texts(css("#jack-0 .load")) == ["6/15"]
    and style_of(tab, "#jack-0", "--burden") == "40%"
  expect style_of(tab, "#jack-6", "--burden") == "100%"

  // C2 carries exactly its strength, which isn't too much.
  expect tab.count(css(".overloaded")) == 0
}

test "the keyboard's focus forecasts a sinking too" {
  tab = open_muted("/?house=piano-teachers")
  tab.focus("Pump B1")
  expect tab.texts(css(".change")) == ["sinks"] and tab.texts(css("#jack-1 .change")) == ["sinks"]
  expect tab.texts(css("#forecast.harm")) == ["If B1 goes up, B1 sinks 1 notch under 13 tonnes."]
}
