import ./helpers { can_level, expect_sound }

fn expect_sound_yard(job: Job) {
  expect_sound(job)
  expect job.solution.any(move => move is :chock(_) | :crib(_))
}

test "any seed gives a house that's leveled in par from the cart, and the same one every time" (
  seed: Int,
) {
  set_time_limit(2m)
  job = build(seed, "id", "Title", "")
  expect_sound_yard(job)
  expect job == build(seed, "id", "Title", "")
}

// `build` falls back on a draft if it finds none that it likes.
test "every draft can be leveled in par from the cart too" (seed: Int, is_wide: Bool) {
  var rng = random.new(seed)
  for cart in carts {
    Draft { start, solution } = draft(edit rng, if is_wide { 4 } else { 3 }, cart)
    expect_sound_yard(Job { id: "id", title: "Title", brief: "", paint: :sage, start, solution })
  }
}

test "the first hundred yards have every kind of cart, and pars that can't be beaten" {
  set_time_limit(2m)
  jobs = List.filled_by(100, index => build(index + 1, "id", "Title", ""))
  for cart in carts { expect jobs.count(job => job.start.cart() == cart) >= 10 }
  for job in jobs { expect not can_level(job.start, job.par() - 1, _ => true) }
}
