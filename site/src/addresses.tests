// Addresses are shared, and pumps and stars are saved under their ids. So each has to give the same
// house in every version. If a test here fails, don't update it: give the new houses new ids.
import codec
import sha256
import test_tabs { css }
import time
import ./helpers { job_at }
import ./job { Job }
import ./player { heights, open_muted, tally, text_of }

// All that a player can tell about a house, in words that don't depend on how a Job is laid out.
fn described(job: Job) -> Text {
  (start, plan) = (job.start, job.start.plan)
  jacks = List.filled_by(
    plan.jack_count(),
    jack => "{plan.name_of(jack)} {start.heights[jack]}/{plan.strengths[jack]}",
  )
  walls = plan.walls.map(wall => "{plan.name_of(wall.from)}{plan.name_of(wall.to)} {wall.limit}")
  pieces = List.filled_by(plan.pieces.size, index => {
    piece = plan.pieces[index]
    "{piece.kind.label} {piece.kind.weight} in {plan.name_of(piece.jacks[0])} on {plan.name_of(start.jack_under(index))}"
  })

  [
    "{job.id}, {job.paint.name}, par {job.par()}",
    jacks.join(", "),
    walls.join(", "),
    pieces.join(", "),
  ].join("\n") + if plan.cart is some(cart) { "\ncart of {cart.chocks}, {cart.cribs}" } else { "" }
}

fn house_at(id: Str) -> Text { described(job_at(id)) }

fn fingerprint(ids: [Text]) -> Text {
  codec.hex(sha256.sha256(ids.map(id => house_at(id)).join("\n"))[..8])
}

test "the first plot is the house that it has always been" {
  expect house_at("plot-1") == """
    plot-1, rose, par 14
    A1 2/7, B1 3/18, C1 3/15, A2 2/10, B2 3/21, C2 1/18, A3 3/15, B3 1/18, C3 4/15
    A1B1 1, B1C1 2, A1A2 1, B1B2 1, C1C2 2, A2B2 2, B2C2 3, A2A3 2, B2B3 3, C2C3 3, A3B3 3, B3C3 3
    bookcase 2 in A1 on A1, bathtub 3 in B1 on C2, safe 5 in A2 on B3
    """
}

test "the house of a day is the one that it has always been" {
  expect house_at("2027-01-08") == """
    2027-01-08, butter, par 12
    A1 3/15, B1 4/18, C1 3/15, A2 1/11, B2 3/14, C2 3/18, A3 2/15, B3 3/18, C3 2/15
    A1B1 1, B1C1 1, A1A2 3, B1B2 2, C1C2 2, A2B2 2, B2C2 1, A2A3 2, B2B3 2, C2C3 2, A3B3 1, B3C3 1
    safe 5 in A2 on A2, piano 4 in B1 on C1, bathtub 3 in B2 on C3
    """
}

test "the first hundred plots, and others up to the largest, keep their houses" {
  set_time_limit(2m)
  expect fingerprint(List.filled_by(100, index => "plot-{index + 1}")) == "89edc559fa8d7b27"
  expect fingerprint([0, 9999, 9007199254740993, Int.max_value()].map(plot => "plot-{plot}"))
    == "be79d54af1b5a4c5"
}

test "the first hundred yards, and others up to the largest, keep their houses" {
  set_time_limit(2m)
  numbers = List.filled_by(100, index => index + 1) + [0, 9999, 9007199254740993, Int.max_value()]
  expect fingerprint(numbers.map(number => "yard-{number}")) == "a470fe40e828f46e"
}

test "a hundred days, and the first and last that can be named, keep their houses" {
  set_time_limit(2m)
  first = time.Date.parse("2027-01-01") else panic("not a date")
  days = List.filled_by(100, index => "{first.plus_days(11 * index) else panic("too late")}")
  expect fingerprint(days) == "7c90640b0423dc4a"
  expect fingerprint(["0000-01-01", "9999-12-31"]) == "30015526ca42c0c4"
}

test "the twelve on the street keep their ids and their houses" {
  ids = "tilt-cottage plasterers-pride bog-end piano-teachers bath-house long-gallery organists-hut misers-rest four-square sinkhole-villa old-bank crooked-manor"
  expect fingerprint(ids.words().list().map(id => Text(id))) == "0eb0f7779df6efd6"
}

test "the eight on Quarry Road keep their ids and their houses" {
  ids = "high-corner runaway-piano soft-corner belt-and-braces sawyers-row one-step-back powder-store quarrymasters"
  expect fingerprint(ids.words().list().map(id => Text(id))) == "aad032c3b1bf6dfe"
}

// The tests above run as native code, and the page as JavaScript, whose own numbers stop at 2^53.
test "the page builds the same houses" with test_tabs {
  for id in ["plot-1", "2027-01-08", "plot-9007199254740993", "yard-1", "yard-9007199254740993"] {
    job = job_at(id)
    (start, plan) = (job.start, job.start.plan)
    loads = start.loads()
    tab = open_muted("/?house={id}")
    expect heights(tab) == start.heights.map(height => "{height}").join(" ")
    expect tab.texts(css(".jack .load"))
      == List.filled_by(loads.size, jack => "{loads[jack]}/{plan.strengths[jack]}")
    expect tab.texts(css(".wall .limit")) == plan.walls.map(wall => "±{wall.limit}")
    expect tally(tab).starts_with("0 {job.par()} 0 ")
  }
}

test "the page shows plot 5000 and yard 5000 as it always has" with test_tabs {
  plot = open_muted("/?house=plot-5000")
  expect heights(plot) == "2 1 2 3 2 3 2 4" and tally(plot).starts_with("0 13 ")
  expect text_of(plot, ".jack .load") == "7/7 13/18 13/18 6/8 5/15 13/18 6/18 9/15"

  yard = open_muted("/?house=yard-5000")
  expect heights(yard) == "3 5 3 4 5 4 2 4" and tally(yard).starts_with("0 7 ")
  expect text_of(yard, ".jack .load") == "4/8 14/22 7/12 7/15 9/15 9/22 12/15 8/15"
  expect text_of(yard, "#cart") == "On the cart: 1 chock, 0 cribs"
}
