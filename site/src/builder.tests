import ./helpers { expect_sound }

test "any seed gives a sound house, and the same one every time" (seed: Int) {
  job = build(seed, "id", "Title", "")
  expect_sound(job)
  expect job == build(seed, "id", "Title", "")
}

test "a novice seldom levels a house that was made up" {
  var rng = random.new(1), wins = 0
  for seed in 0..50 {
    start = build(seed, "id", "Title", "").start
    for _ in 0..10 {
      if novice_levels(edit rng, start) { wins += 1 }
    }
  }

  expect 0 < wins < 100
}
