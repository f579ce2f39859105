import ./helpers { can_level, expect_sound }

test "there are eight houses, each sound and with a cart" {
  expect jobs.size == 8 and jobs.all(job => job.start.plan.has_cart())
  for job in jobs { expect_sound(job) }
}

test "par is the fewest moves that level each house without a crack" {
  set_time_limit(3m)
  job = jobs[each(0..jobs.size)]
  expect can_level(job.start, job.par(), _ => true)
  expect not can_level(job.start, job.par() - 1, _ => true)
}

test "no house earns three stars by pumps alone" {
  for job in jobs {
    expect not can_level(job.start, job.par(), move => move is :pump(_))
  }
}

test "a jack that's let down can crack a wall, and sink the footing beside it" {
  job = jobs[0]
  attempt = job.replay([:let_down(4), :let_down(4)])
  expect attempt.house.heights == [4, 4, 2, 2, 1, 2]
    and attempt.house.loads() == [8, 14, 4, 5, 8, 7]
  expect job.depths(attempt.moves, attempt.house) == [0, 0, 0, 1, 0, 0]
  expect job.last_outcome(attempt.moves)?.report()
    == "B2 is let down a notch, wall B1–B2 cracks and A2 sinks 1 notch under 7 tonnes."
}

test "three houses need both a chock and a crib for three stars" {
  set_time_limit(3m)
  needing_both = jobs.filter(job => {
    not can_level(job.start, job.par(), move => move is not :chock(_))
      and not can_level(job.start, job.par(), move => move is not :crib(_))
  })

  expect needing_both.map(job => job.id) == ["belt-and-braces", "powder-store", "quarrymasters"]
}
