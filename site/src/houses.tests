// Winning houses, and choosing one from Houses or by its address.
import test_tabs { css, open_blank_tab, open_tab, wait }
import time
import ./player {
  click_each, heights, make, open_muted, pump, stars_shown, tally, tilt_cottage_for_one_star,
  tilt_cottage_for_two_stars, tilt_cottage_solution, title,
}
import ./street

with test_tabs

test "every house can be played to three stars, each leading to the next" {
  set_time_limit(3m)
  tab = open_muted("/")
  tab.set_frame_rate(5)
  for job in street.jobs {
    expect title(tab) == job.title
    for move in job.solution { make(tab, move) }
    wait(4s)
    expect stars_shown(tab) == "3 of 3 stars" and tab.count(css(".door.stuck")) == 0
    tab.click(if job.id == "quarrymasters" { "Choose another house" } else { "Next house" })
  }

  expect tab.texts(css("#earned")) == ["36 of 36 stars"]
  expect tab.texts(css("#earned-on-quarry-road")) == ["24 of 24 stars"]
}

test "going over par earns two stars, a crack one, and the best result is kept" {
  tab = open_muted("/")
  pump(tab, tilt_cottage_for_two_stars)
  expect stars_shown(tab) == "2 of 3 stars"
  expect tab.is_visible(
    "The plaster is whole, but it took 12 pumps. Do it in 6 for the third star."
  )

  tab.click("Play again")
  pump(tab, tilt_cottage_for_one_star)
  expect stars_shown(tab) == "1 of 3 stars"
  expect tab.is_visible("But 3 walls are cracked. Keep the plaster whole for a second star.")

  tab.reload()
  tab.click("Houses")
  expect tab.is_visible("Tilt Cottage, 2 stars") and tab.is_visible("Bog End, 0 stars")
  expect tab.texts(css("#earned")) == ["2 of 36 stars"]
}

test "a level house takes no more pumps, but its last pump can be undone" {
  tab = open_muted("/")
  pump(tab, tilt_cottage_solution)
  tab.click(css("#footing-0"))
  expect tally(tab) == "6 6 0 3/3" and tab.is_visible("Dead level!")
  tab.click("Undo")
  expect heights(tab) == "4 4 4 4 4 3" and not tab.is_visible("Dead level!")
}

test "leaving for a smaller house while a pump plays out leaves nothing of the old one" {
  tab = open_muted("/?house=organists-hut")
  tab.click("Houses")
  tab.click("Crooked Manor, 0 stars")
  tab.click("Pump C2")
  tab.back()
  expect heights(tab) == "4 1 3 3"
  pump(tab, "A2")
  expect heights(tab) == "4 1 4 3" and tab.count(css(".footing")) == 4
}

test "a hint isn't carried to the next house" {
  tab = open_muted("/")
  tab.click("Hint")
  expect tab.count(css(".hint")) == 1
  tab.click("Houses")
  tab.click("Bog End, 0 stars")
  expect tab.count(css(".hint, .advised")) == 0
}

test "with no house named, or an unknown one, the page opens at the first that isn't level yet" {
  tab = open_muted("/?house=nowhere")
  expect title(tab) == "Tilt Cottage"
  pump(tab, tilt_cottage_solution)
  tab.visit("/")
  expect title(tab) == "The Plasterer's Pride"
}

test "the front page goes on to Quarry Road once every house on Crooked Lane has a star" {
  (starred, id) =
    each((11, "crooked-manor"), (12, "high-corner"), (14, "soft-corner"), (20, "tilt-cottage"))
  stars = street.jobs[..starred].map(job => "\"{job.id}\":1").join(",")
  tab = open_muted("/")
  tab.store(:unsent, "progress", "\{\"stars\":\{{stars}}}")
  tab.visit("/")
  expect tab.address() == "/?house={id}"
}

test "no house on Quarry Road is locked, and its stars are counted apart" {
  tab = open_muted("/")
  tab.click("Houses")
  expect tab.count(css(`[aria-label="Quarry Road"] a`)) == 8
  tab.click("One Step Back, 0 stars")
  click_each(
    tab,
    "Let down, Let A2 down, Pump, Pump B2, Pump A2, Chock the piano, Pump A2, Pump B2",
  )
  tab.click("Houses")
  expect tab.texts(css(".picker header p")) == ["0 of 36 stars", "3 of 24 stars"]
}

test "a house that was opened from the front page is still there after a reload, or Back" {
  tab = open_muted("/")
  pump(tab, tilt_cottage_solution)
  tab.click("Play again")
  pump(tab, "C1 C2")
  tab.reload()
  expect title(tab) == "Tilt Cottage" and tally(tab) == "2 6 0 2/3"

  pump(tab, "B1 B2 C1 C2")
  tab.click("Next house")
  tab.back()
  expect title(tab) == "Tilt Cottage"
}

test "the address is rewritten to name the house, and leaves no extra step for Back" {
  (typed, id) = each(("", "tilt-cottage"), ("nowhere", "tilt-cottage"), ("plot-007", "plot-7"))
  tab = open_muted("/?house=bog-end")
  tab.visit("/?house={typed}")
  expect tab.address() == "/?house={id}"
  tab.back()
  expect title(tab) == "Bog End"
}

test "the house of the day can be played from its hints, and keeps its stars" {
  tab = open_muted("/")
  tab.click("Houses")
  tab.click(css(".more a:first-child"))
  expect title(tab) == "The House of {time.date(Clock.now())}"
  while not tab.is_visible("Dead level!") {
    tab.click("Hint")
    pump(tab, tab.texts(css(".jack.advised .name"))[0])
  }

  tab.click("Choose another house")
  expect tab.attribute(css(".more .stars"), "aria-label") == "3 of 3 stars"
}

test "a house at random is the same house for a friend who opens its address" {
  tab = open_muted("/")
  tab.click("Houses")
  tab.click("A house at random")
  friend = open_tab(tab.address(), browser: "friend")
  expect title(tab).starts_with("Plot ") and title(friend) == title(tab)
  expect friend.texts(css(".jack")) == tab.texts(css(".jack"))
}

test "a house with a cart, at random, can be played from its hints" {
  tab = open_muted("/")
  click_each(tab, "Houses")
  tab.click("A house with a cart, at random")
  expect tab.address().starts_with("/?house=yard-") and title(tab).starts_with("Yard ")
  while not tab.is_visible("Dead level!") {
    tab.click("Hint")
    tab.click(css("button.advised"))
    wait(4s)
  }

  expect stars_shown(tab) == "3 of 3 stars" and tab.count(css(".chocked, .crib")) > 0
}

test "clicking, typing and reloading at random never breaks the page" {
  set_time_limit(5m)
  tab = open_muted("/?house={each("sinkhole-villa", "powder-store")}")
  tab.set_frame_rate(4)
  tab.run_random_steps(150)
}

test "the house of the day goes by the player's own calendar" {
  set_time_limit(2m)
  var links = List<Text>()

  // These two are 25 hours apart, so they're never on the same day.
  for zone in ["Pacific/Pago_Pago", "Pacific/Kiritimati"] {
    tab = open_blank_tab(browser: zone)
    tab.set_time_zone(zone)
    tab.visit("/")
    tab.click("Houses")
    links.push(tab.attribute(css(".more a:first-child"), "href") else "")
  }

  expect links[0] < links[1]
}
